course 9A English; teacher Austen; students 9A
course 9B English; teacher Austen; students 9B
lessons 9A English, 9B English; singles 4

course 9A Maths; teacher Noether; students 9A
course 9B Maths; teacher Noether; students 9B
lessons 9A Maths, 9B Maths; singles 5

course 9A Science; teacher Curie; students 9A
course 9B Science; teacher Curie; students 9B
lessons 9A Science, 9B Science; singles 2
lessons 9A Science, 9B Science; doubles 1; needs lab

course Assembly; teacher Austen, Noether; students 9A, 9B
lessons Assembly; singles 1; seats 50

course Art; teacher Kahlo; students Ada, Cy, Gus
course French; teacher Hugo; students Ben, Eli, Fay
course Drama; teacher Brecht; students Dara, Hana
lessons Art, French; singles 1; doubles 1
lessons Drama; singles 1; doubles 1; needs stage
block Options; electives Art, French, Drama
