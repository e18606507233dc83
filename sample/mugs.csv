id,reviewer,rating,text
101,Maya R.,5,"Keeps my coffee hot all morning. I fill it at 6 a.m. and it's still steaming at the 11 o'clock meeting."
102,Tom B.,5,"Finally, a mug that fits my car's cup holder! Coffee stays hot for hours."
103,Priya S.,4,"It doesn't leak, even upside down in my bag. A bit heavy, but worth it."
104,Dan K.,1,"The lid started leaking after two weeks. Ruined my laptop bag. Customer service never answered my emails."
105,Elena V.,5,"Bought one for Dr. Patel as a thank-you gift. She says it keeps her tea hot all day."
106,Chris W.,2,"The paint chipped within a month. Looks terrible now."
107,Sam O.,5,"The lid comes apart, so it's easy to clean. Keeps coffee hot for hours."
108,Jo H.,3,"Keeps coffee hot, but the lid is fiddly. Fine for the price."
109,Luis M.,4,"Fits the cup holder in my truck. The green is even nicer in person."
110,Hannah G.,1,"Everything tastes like metal. I tried vinegar, baking soda, etc. and nothing helped."
111,Wei L.,5,"I throw it in my bag and it never leaks. Best $24.99 I've spent this year."
112,Ruth A.,2,"The lid leaks. I expected better from this brand."
113,Omar F.,5,"Keeps my coffee hot for six hours. Very easy to clean."
114,Dan K.,1,"Update: the replacement lid leaks too. The lid LEAKS, people!"
115,Bea N.,4,"Love the green color. It fits in every cup holder I've tried."
116,Ivan P.,2,"Paint started chipping in the dishwasher. The lid leaks when you tip it."
117,Grace T.,5,"Dropped it on concrete twice and not a dent. No leaks in my bag so far."
118,Noor J.,1,"My coffee tastes like metal. Returned it."
119,Felix D.,4,"Easy to clean and easy to open with one hand. The 16 oz. size is just right."
120,Kim Y.,2,"The paint chipped after one week. Customer service never answered."
121,Maya R.,5,"Bought a second one. Still keeps my coffee hot for hours!"
122,Al C.,1,"The lid leaked all over my shirt. Never again."
123,Tess E.,5,"I can open it with one hand while driving. Fits my cup holder perfectly."
124,Raj I.,2,"There's a metal taste that won't go away. And the paint chips."
