# Settled by phone. The files are named as they are from inside this folder.
same: Phoned the house
- door.csv:2, return D1: John Smith, M, self
- online.csv:2, return W1: John Smith, 1968-03-12, M, self

resident: Both parents say 220 nights
- online.csv:8, return W2: Maria García, 2021-09-08, F, daughter
