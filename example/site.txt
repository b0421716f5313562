# The week. A bar is a break, which no double can span.
day Mon, Tue, Wed, Thu; periods 1, 2 | 3, 4
day Fri; periods 1, 2

room Room 1, Room 2; seats 6
room Lab; seats 6; has lab
room Hall; seats 60; has stage
