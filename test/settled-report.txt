12 Oak Street
  Residents: 3
    Person 1: John Smith, age 62, born 1968-03-12
      Lives here (rule on line 17)
      - door.csv:2, return D1: John Smith, M, self
      - paper.csv:3, return P1: Jhon Smith, 1968-12-03, M, husband
      - online.csv:2, return W1: John Smith, 1968-03-12, M, self
      Merged paper.csv:3 and online.csv:2 (name differs by a typo, nickname or order; birth date differs by a typo; same place in the family)
      Merged door.csv:2 and online.csv:2 (Phoned the house; decision on line 2)
    Person 2: Peggy Smith, age 59, born 1970-08-25
      Lives here (rule on line 17)
      - paper.csv:2, return P1: Peggy Smith, 1970-08-25, F, self
      - online.csv:3, return W1: Margaret Smith, 1970-08-25, F, wife
      Merged paper.csv:2 and online.csv:3 (name differs by a typo, nickname or order; same birth date)
    Person 3: John Smith, age 30, born 1999-11-02
      Lives here (rule on line 17)
      - paper.csv:4, return P1: John Smith, M, son
      - online.csv:4, return W1: John Smith, 1999-11-02, M, son
      Merged paper.csv:4 and online.csv:4 (same name; no birth date or age to compare; same place in the family)
  Excluded: 2
    Person 4: Ruth Baker, age 84
      Visitors are counted at their own home (rule on line 9)
      - paper.csv:5, return P1: Ruth Baker, 84, F, mother
    Person 5: Emily Smith, age 19, born 2010-06-14
      Students are counted where they live in term time (rule on line 6)
      - online.csv:5, return W1: Emily Smith, 2010-06-14, F, daughter

7 Mill Lane, Flat 2
  Residents: 3
    Person 1: Inés García, age 38, born 1992-01-30
      Lives here (rule on line 17)
      - paper.csv:6, return P2: Ines Garcia, 38, F, self
      - online.csv:6, return W2: Inés García, 1992-01-30, F, self
      Merged paper.csv:6 and online.csv:6 (same name; same age; same place in the family)
    Person 2: Maria García, age 8, born 2021-09-08
      Both parents say 220 nights (decision on line 6)
      - paper.csv:7, return P2: Maria Garcia, 8, F, daughter
      - online.csv:8, return W2: Maria García, 2021-09-08, F, daughter
      Merged paper.csv:7 and online.csv:8 (same name; same age; same place in the family)
    Person 3: Mario García, age 8, born 2021-09-08
      Equal custody, and here on census day (rule on line 13)
      - online.csv:7, return W2: Mario García, 2021-09-08, M, son

14 entries at 2 addresses: 6 residents, 2 excluded, 0 to review
