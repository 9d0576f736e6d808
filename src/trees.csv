species,bark / trunk,branching / arrangement,twigs,buds,leaf shape / leaves,leaf edge / margin / teeth,leaf stalk / petiole,leaf underside,flowers / blossom / catkins,fruit / seeds / nuts / berries
(seasons),all,all,all,autumn winter,spring summer autumn,spring summer autumn,spring summer autumn,summer autumn,spring,autumn
(tip),Look at chest height. Bark often roughens with age.,See whether the side shoots come in facing pairs or take turns.,Run a finger along this year's growth.,Look at the last few buds on a twig.,A whole leaf starts at a bud. Leaflets have no bud of their own.,Double-toothed means small teeth on top of larger ones.,A short stalk is under about a centimetre.,Turn a leaf over and look where the veins meet.,Many tree flowers are small and green.,Look on the ground below as well.
(forms),ridged / smooth / fluted / papery / scaly / banded,alternate / opposite,hairless / hairy / warty / corky / thorny,clustered at the tip / long and pointed / small and brown / purple and stalked / plump and green / plump and red / sooty black / dark with grey hairs / large and sticky,lobed along the sides / oval / triangular / rounded / leaflets in two rows / lobed like a hand / leaflets in a fan,untoothed / double-toothed / toothed / a few long points,short / long,hairless / hairy on the veins / downy,catkins / purple tufts / white clusters / hanging green spikes / upright green clusters / white candles,acorns on long stalks / acorns without stalks / nuts in a bristly husk / nuts on a leafy wing / crumbling catkins / small woody cones / nuts in a leafy husk / single wings / red berries / paired wings / conkers in a spiky case
English oak / Pedunculate oak,ridged,alternate,hairless,clustered at the tip,lobed along the sides,untoothed,short,hairless,catkins,acorns on long stalks
Sessile oak,ridged,alternate,hairless,clustered at the tip,lobed along the sides,untoothed,long,hairy on the veins,catkins,acorns without stalks
Beech,smooth,alternate,hairless / hairy,long and pointed,oval,untoothed,short,hairy on the veins,catkins,nuts in a bristly husk
Hornbeam,smooth / fluted,alternate,hairless / hairy,long and pointed,oval,double-toothed,short,hairy on the veins,catkins,nuts on a leafy wing
Silver birch,papery / ridged,alternate,warty,small and brown,triangular,double-toothed,long,hairless,catkins,crumbling catkins
Downy birch,papery / smooth,alternate,hairy,small and brown,triangular / oval,toothed,long,hairy on the veins / downy,catkins,crumbling catkins
Alder,ridged / scaly,alternate,hairless / warty,purple and stalked,rounded,toothed / double-toothed,long,hairy on the veins,catkins,small woody cones
Hazel,smooth,alternate,hairy,plump and green / plump and red,rounded,double-toothed,short,downy,catkins,nuts in a leafy husk
Ash,smooth / ridged,opposite,hairless,sooty black,leaflets in two rows,toothed,long,hairless / hairy on the veins,purple tufts,single wings
Rowan / Mountain ash,smooth,alternate,hairless / hairy,dark with grey hairs,leaflets in two rows,toothed,long,hairless / downy,white clusters,red berries
Sycamore,smooth / scaly,opposite,hairless,plump and green,lobed like a hand,toothed,long,hairy on the veins,hanging green spikes,paired wings
Norway maple,smooth / ridged,opposite,hairless,plump and green / plump and red,lobed like a hand,a few long points,long,hairy on the veins,upright green clusters,paired wings
Field maple,ridged / scaly,opposite,hairless / hairy / corky,small and brown,lobed like a hand,untoothed,long,hairy on the veins / downy,upright green clusters,paired wings
Horse chestnut / Conker tree,smooth / scaly,opposite,hairless,large and sticky,leaflets in a fan,toothed / double-toothed,long,?,white candles,conkers in a spiky case
Hawthorn,ridged / scaly,alternate,thorny,small and brown,lobed along the sides,toothed / untoothed,long,?,white clusters,red berries
Wild cherry / Gean,banded,alternate,hairless,clustered at the tip / small and brown,oval,toothed,long,hairy on the veins / downy,white clusters,?
