employee,name,team,manager,note
101,Hélène Gagnon,Cabinet du sous-ministre,,
102,Omar Haddad,Services financiers,101,
103,Lucie Roy,Pay Office,102,
104,Tom Singh,Pay Office,103,late paperwork
105,Mei Chen,Pay Office,103,
106,Noah Côté,Vérification interne,102,
107,Aisha Bello,Internal Audit,102,
108,Erik Lund,Internal Audit,102,
109,Sara Wolfe,Web Team,101,
110,Luc Bélanger,Web Team,109,
111,Ivan Petrov,Help Desk,109,
112,Nina Okafor,Help Desk,101,
113,Anne Leblanc,Strategic Policy,101,
114,Raj Patel,Strategic Policy,101,
115,Zoé Martin,Politique stratégique,114,
115,Zoé Martin,Strategic Policy,114,
099,Gil Fortin,Strategic Policy,113,
901,Sam Lee,Strategic Policy,113,student
