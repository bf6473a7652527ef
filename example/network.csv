kind,name,feeder,customers,from,to
substation,North,,,,
section,Mill Road,F1,100,,
section,Orchard,F1,200,,
section,Lakeside,F1,300,,
switch,CB1,,,North,Mill Road
switch,S1,,,Mill Road,Orchard
switch,S2,,,Orchard,Lakeside
substation,South,,,,
section,Downtown,F2,400,,
switch,CB2,,,South,Downtown
tie,T,,,Lakeside,Downtown
