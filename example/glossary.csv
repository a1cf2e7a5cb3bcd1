english,french
Deputy Minister,sous-ministre
Office,Cabinet
Financial,financiers
Audit,Vérification
Internal,interne
Policy,Politique
Strategic,stratégique
