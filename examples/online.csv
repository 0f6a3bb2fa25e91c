return,address,given_name,family_name,birth_date,age,sex,relationship,situation,nights_a_year,here_on_census_day,other_home
W1,12 Oak Street,John,Smith,1968-03-12,,M,self,,,,
W1,12 Oak Street,Margaret,Smith,1970-08-25,,F,wife,,,,
W1,12 Oak Street,John,Smith,1999-11-02,,M,son,,,,
W1,12 Oak Street,Emily,Smith,2010-06-14,,F,daughter,student_away,,,
W2,"7 Mill Lane, Flat 2",Inés,García,1992-01-30,,F,self,,,,
W2,"7 Mill Lane, Flat 2",Mario,García,2021-09-08,,M,son,shared_custody,183,yes,
W2,"7 Mill Lane, Flat 2",Maria,García,2021-09-08,,F,daughter,shared_custody,220,,
