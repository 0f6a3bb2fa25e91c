return,address,given_name,family_name,birth_date,age,sex,relationship,situation,nights_a_year,here_on_census_day,other_home
P1,12 Oak St,Peggy,Smith,1970-08-25,,F,self,,,,
P1,12 Oak St,Jhon,Smith,1968-12-03,,M,husband,,,,
P1,12 Oak St,John,Smith,,,M,son,,,,
P1,12 Oak St,Ruth,Baker,,84,F,mother,visitor,,,yes
P2,7 Mill Ln Apt 2,Ines,Garcia,,38,F,self,,,,
P2,7 Mill Ln Apt 2,Maria,Garcia,,8,F,daughter,shared_custody,140,,
