name,team,manager
"GAGNON, Helene",Cabinet du sous-ministre,
Omar Haddad,Services financiers,Hélène Gagnon
Lucie Roy-Tran,Pay Office,Omar Haddad
Tom Singh,Pay Office,Lucie Roy
Mei Chen,Pay Office,Lucie Roy
Noah Côté,Vérification interne,Omar Haddad
Aisha Bello,Internal Audit,Omar Haddad
Erik Lund,Internal Audit,Omar Haddad
Sara Wolfe,Web Team,Hélène Gagnon
Luc Bélanger,Web Team,Sara Wolfe
Ivan Petrov,Help Desk,Sara Wolfe
Nina Okafor,Help Desk,Hélène Gagnon
Anne Leblanc,Strategic Policy,Hélène Gagnon
Raj Patel,Strategic Policy,Hélène Gagnon
Zo Martin,Politique stratégique,Raj Patel
Gil Fortin,Strategic Policy,Anne Leblanc
