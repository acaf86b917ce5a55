placement,campaign,layout,country,medium,from,to,copies
P-1,Summer,summer-page,DE,print,2027-05-01,2027-05-31,60000
P-2,Outlet,collage,AT,print,2027-06-21,2027-07-10,20000
P-3,Outlet,collage,DE,print,2027-06-01,2027-06-01,35000
P-4,Summer,summer-page,FR,print,2027-05-01,2027-05-31,8000
P-5,Cities,city-banner,DE,web,2027-09-01,2027-09-30,500000
