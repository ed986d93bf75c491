id,name,sort_as
lee,Ann and Bo Lee,Lee
okafor,The Okafor Family,Okafor
weiss,Ida and Jon Weiss,Weiss
