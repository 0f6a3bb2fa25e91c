return,address,given_name,family_name,birth_date,age,sex,relationship,situation,nights_a_year,here_on_census_day,other_home
D1,12 Oak St.,John,Smith,,,M,self,,,,
