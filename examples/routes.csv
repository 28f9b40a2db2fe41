route,segment,meters,seconds
canals,Egelantiersgracht,70,17
canals,Prinsengracht,80,19
main roads,Rozengracht,60,14
main roads,Marnixstraat,65,15
main roads,Westerstraat,85,20
over the bridge,Rozengracht,60,14
over the bridge,Rozenbrug,0,90
over the bridge,Marnixstraat,65,15
alley,Madelievenstraat,90,22
