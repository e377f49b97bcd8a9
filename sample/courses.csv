code,name,places,minimum_utme,utme_weight,requirements
MED,Medicine and Surgery,1,250,1,English C6; Mathematics C6; Biology B3 x3; Chemistry C4 x3; Physics C6 x2
CSC,Computer Science,2,200,1,English C6; Mathematics C4 x3; Physics C6 x2; 2 of Chemistry/Biology/Economics C6
LAW,Law,1,220,1,English C4 x3; Literature C6 x2; Government/Economics C6 x2; 2 of any C6
AGR,Agriculture,3,160,1,English C6; Chemistry C6 x2; Biology/Agriculture C6 x3; Physics/Agriculture D7
ECO,Economics,2,180,1,English C6; Mathematics C6 x2; Economics C6 x3; 2 of any C6
