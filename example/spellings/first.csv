song,publisher,share,rights,territories,from,to
Rain,Ash,60,all,WORLD,,
Rain,Elm,40,all,WORLD,,
