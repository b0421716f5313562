teacher Austen, Noether, Kahlo, Hugo
teacher Curie; away Wed, Fri 2
teacher Brecht; away Mon, Tue

class 9A; students Ada, Ben, Cy, Dara
class 9B; students Eli, Fay, Gus, Hana
