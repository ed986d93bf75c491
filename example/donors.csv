id,name,kind,household,sort_as
ann,Ann Lee,person,lee,"Lee, Ann"
bo,Bo Lee,person,lee,"Lee, Bo"
chidi,Chidi Okafor,person,okafor,"Okafor, Chidi"
dara,Dara Okafor,person,okafor,"Okafor, Dara"
eva,Eva Évora,person,,"Évora, Eva"
finn,Finn Marsh,person,,"Marsh, Finn"
gil,Gil Abbott,person,,"Abbott, Gil"
hana,Hana Sato,person,,"Sato, Hana"
ida,Ida Weiss,person,weiss,"Weiss, Ida"
jon,Jon Weiss,person,weiss,"Weiss, Jon"
leefund,Lee Family Foundation,organization,,
acme,Acme Tools,organization,,
