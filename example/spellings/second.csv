song,publisher,share,rights,territories,from,to
Rain,Ash Ltd,60,all,WORLD,,
Rain,Elm,40,all,WORLD,,
