date,home,away,home_goals,away_goals
1 May,Ash,Birch,2,0
1 May,Cedar,Damson,1,1
8 May,Birch,Cedar,0,3
8 May,Damson,Ash,1,2
15 May,Ash,Cedar,,
15 May,Birch,Damson,,
