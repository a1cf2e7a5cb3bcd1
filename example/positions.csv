position,reports_to,team,employee,name
DM-1,,Deputy Minister's Office,101,Hélène Gagnon
FIN-1,DM-1,Financial Services,102,Omar Haddad
PAY-1,FIN-1,Payroll,103,Lucie Roy
PAY-2,PAY-1,Payroll,104,Tom Singh
PAY-3,PAY-1,Payroll,105,Mei Chen
AUD-1,DM-1,Internal Audit,,
AUD-2,AUD-1,Internal Audit,106,Noah Côté
AUD-3,AUD-1,Internal Audit,107,Aisha Bello
AUD-4,AUD-1,Internal Audit,108,Erik Lund
DIG-1,DM-1,Digital Services,109,Sara Wolfe
DIG-2,DIG-1,Digital Services,110,Luc Bélanger
DIG-3,DIG-1,Digital Services,111,Ivan Petrov
DIG-4,DIG-1,Digital Services,112,Nina Okafor
POL-1,DM-1,Strategic Policy,113,Anne Leblanc
POL-2,POL-1,Strategic Policy,114,Raj Patel
POL-3,POL-1,Strategic Policy,115,Zoé Martin
POL-4,POL-1,Strategic Policy,116,Paul Dubois
