{"first_opened":"2027-01-09","exhales":[["tao","roux","umbel","nori","kip"],["okra","xylem","lanai","ibis","pas"],["aqua","myself","itself","sari","six"],["apex","facade","falcon","igloo","xenon"],["xylene","eleven","notepad","obese","naked"]],"hinted":[{"word":"xerox","place":3}],"standing":"under_way","seal":3920666062,"retreats":[{"chest":{"word":"ended","shape":[6,6,8,6,5],"used":["tao","roux","umbel","nori","kip","okra","xylem","lanai","ibis","pas","aqua","myself","itself","sari","six","apex","facade","falcon","igloo","xenon","xylene","eleven","notepad","obese","naked"],"said":["trunk","oxlip","amiss","affix","xenon","ended"]},"word":"xerox","coughs":1,"hints_so_far":1}]}