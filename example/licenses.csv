license,picture,countries,media,from,to,copies
L-101,beach,DE;AT,print,2027-01-01,2027-06-30,100000
L-102,beach,FR,web,2027-01-01,2027-12-31,unlimited
L-103,family,any,print;web,2027-01-01,2027-12-31,unlimited
L-104,family,DE,print,2027-01-01,2027-12-31,50000
L-105,glacier,any,any,2027-01-01,2027-12-31,20000
own-logo,logo,any,any,any,any,unlimited
