# Usual residence is where someone lives and sleeps most of the time.
# The first rule that applies to a person decides.
census day 2030-04-01

exclude when birth_date is not blank and birth_date > 2030-04-01: Born after census day
exclude when situation is student_away: Students are counted where they live in term time

resident when situation is visitor and other_home is no: A visitor with no other home is counted here
exclude when situation is visitor: Visitors are counted at their own home

resident when situation is shared_custody and nights_a_year > 183: Sleeps here most nights
exclude when situation is shared_custody and nights_a_year < 182: Sleeps at the other home most nights
resident when situation is shared_custody and here_on_census_day is yes: Equal custody, and here on census day
exclude when situation is shared_custody and here_on_census_day is no: Equal custody, and away on census day

exclude when nights_a_year is not blank and nights_a_year < 182: Sleeps elsewhere most nights
resident when situation is blank or usual: Lives here
review otherwise: The rules don't cover these answers
