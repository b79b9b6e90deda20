{
  "night-watch": "{\"watch\":{\"stet_version\":2,\"cages\":[{\"singer\":{\"insect\":{\"name\":\"Ember\",\"kind\":\"cicada\",\"genes\":{\"period\":1475,\"song\":205,\"note\":2},\"generation\":0},\"clock\":{\"period\":1475,\"phase\":7200}},\"lighting\":{\"shade\":{\"up_at\":720,\"down_at\":720},\"lamp\":{\"lit_at\":1260,\"burns_for\":0}}},{\"singer\":{\"insect\":{\"name\":\"Vesper\",\"kind\":\"katydid\",\"genes\":{\"period\":1408,\"song\":190,\"note\":5},\"generation\":0},\"clock\":{\"period\":1408,\"phase\":26703}},\"lighting\":{\"shade\":{\"up_at\":360,\"down_at\":1080},\"lamp\":{\"lit_at\":1260,\"burns_for\":0}}},{\"singer\":{\"insect\":{\"name\":\"Sorrel\",\"kind\":\"cicada\",\"genes\":{\"period\":1396,\"song\":185,\"note\":4},\"generation\":0},\"clock\":{\"period\":1396,\"phase\":27469}},\"lighting\":{\"shade\":{\"up_at\":360,\"down_at\":1080},\"lamp\":{\"lit_at\":1260,\"burns_for\":0}}},{\"singer\":{\"insect\":{\"name\":\"Pip\",\"kind\":\"katydid\",\"genes\":{\"period\":1466,\"song\":210,\"note\":3},\"generation\":0},\"clock\":{\"period\":1466,\"phase\":20880}},\"lighting\":{\"shade\":{\"up_at\":720,\"down_at\":720},\"lamp\":{\"lit_at\":1260,\"burns_for\":0}}},{\"singer\":{\"insect\":{\"name\":\"Tansy\",\"kind\":\"cicada\",\"genes\":{\"period\":1488,\"song\":195,\"note\":0},\"generation\":0},\"clock\":{\"period\":1488,\"phase\":12480}},\"lighting\":{\"shade\":{\"up_at\":360,\"down_at\":1080},\"lamp\":{\"lit_at\":1260,\"burns_for\":0}}},{\"singer\":{\"insect\":{\"name\":\"Juniper\",\"kind\":\"katydid\",\"genes\":{\"period\":1419,\"song\":180,\"note\":7},\"generation\":0},\"clock\":{\"period\":1419,\"phase\":13206}},\"lighting\":{\"shade\":{\"up_at\":720,\"down_at\":720},\"lamp\":{\"lit_at\":1200,\"burns_for\":90}}}],\"heard\":[{\"stretches\":[]},{\"stretches\":[]},{\"stretches\":[]},{\"stretches\":[]},{\"stretches\":[]},{\"stretches\":[]}],\"minute\":0,\"today\":{\"number\":13,\"entries\":[{\"sung\":{\"stretches\":[]},\"lit\":{\"stretches\":[]}},{\"sung\":{\"stretches\":[]},\"lit\":{\"stretches\":[]}},{\"sung\":{\"stretches\":[]},\"lit\":{\"stretches\":[]}},{\"sung\":{\"stretches\":[]},\"lit\":{\"stretches\":[]}},{\"sung\":{\"stretches\":[]},\"lit\":{\"stretches\":[]}},{\"sung\":{\"stretches\":[]},\"lit\":{\"stretches\":[]}}]},\"past\":[{\"number\":1,\"entries\":[{\"sung\":{\"stretches\":[{\"from\":464,\"to\":669}]},\"lit\":{\"stretches\":[]}},{\"sung\":{\"stretches\":[{\"from\":137,\"to\":327}]},\"lit\":{\"stretches\":[{\"from\":360,\"to\":1080}]}},{\"sung\":{\"stretches\":[{\"from\":735,\"to\":920}]},\"lit\":{\"stretches\":[{\"from\":360,\"to\":1080}]}},{\"sung\":{\"stretches\":[{\"from\":1068,\"to\":1278}]},\"lit\":{\"stretches\":[]}},{\"sung\":{\"stretches\":[{\"from\":419,\"to\":614}]},\"lit\":{\"stretches\":[{\"from\":360,\"to\":1080}]}},{\"sung\":{\"stretches\":[{\"from\":205,\"to\":385}]},\"lit\":{\"stretches\":[{\"from\":1200,\"to\":1290}]}}]},{\"number\":2,\"entries\":[{\"sung\":{\"stretches\":[{\"from\":499,\"to\":704}]},\"lit\":{\"stretches\":[]}},{\"sung\":{\"stretches\":[{\"from\":43,\"to\":233},{\"from\":1420,\"to\":1440}]},\"lit\":{\"stretches\":[{\"from\":360,\"to\":1080}]}},{\"sung\":{\"stretches\":[{\"from\":678,\"to\":863}]},\"lit\":{\"stretches\":[{\"from\":360,\"to\":1080}]}},{\"sung\":{\"stretches\":[{\"from\":1094,\"to\":1304}]},\"lit\":{\"stretches\":[]}},{\"sung\":{\"stretches\":[{\"from\":536,\"to\":731}]},\"lit\":{\"stretches\":[{\"from\":360,\"to\":1080}]}},{\"sung\":{\"stretches\":[{\"from\":184,\"to\":364}]},\"lit\":{\"stretches\":[{\"from\":1200,\"to\":1290}]}}]},{\"number\":3,\"entries\":[{\"sung\":{\"stretches\":[{\"from\":534,\"to\":739}]},\"lit\":{\"stretches\":[]}},{\"sung\":{\"stretches\":[{\"from\":0,\"to\":170},{\"from\":1378,\"to\":1440}]},\"lit\":{\"stretches\":[{\"from\":360,\"to\":1080}]}},{\"sung\":{\"stretches\":[{\"from\":633,\"to\":818}]},\"lit\":{\"stretches\":[{\"from\":360,\"to\":1080}]}},{\"sung\":{\"stretches\":[{\"from\":1120,\"to\":1330}]},\"lit\":{\"stretches\":[]}},{\"sung\":{\"stretches\":[{\"from\":598,\"to\":793}]},\"lit\":{\"stretches\":[{\"from\":360,\"to\":1080}]}},{\"sung\":{\"stretches\":[{\"from\":163,\"to\":343}]},\"lit\":{\"stretches\":[{\"from\":1200,\"to\":1290}]}}]},{\"number\":4,\"entries\":[{\"sung\":{\"stretches\":[{\"from\":569,\"to\":774}]},\"lit\":{\"stretches\":[]}},{\"sung\":{\"stretches\":[{\"from\":0,\"to\":128},{\"from\":1344,\"to\":1440}]},\"lit\":{\"stretches\":[{\"from\":360,\"to\":1080}]}},{\"sung\":{\"stretches\":[{\"from\":589,\"to\":774}]},\"lit\":{\"stretches\":[{\"from\":360,\"to\":1080}]}},{\"sung\":{\"stretches\":[{\"from\":1146,\"to\":1356}]},\"lit\":{\"stretches\":[]}},{\"sung\":{\"stretches\":[{\"from\":646,\"to\":841}]},\"lit\":{\"stretches\":[{\"from\":360,\"to\":1080}]}},{\"sung\":{\"stretches\":[{\"from\":142,\"to\":322}]},\"lit\":{\"stretches\":[{\"from\":1200,\"to\":1290}]}}]},{\"number\":5,\"entries\":[{\"sung\":{\"stretches\":[{\"from\":604,\"to\":809}]},\"lit\":{\"stretches\":[]}},{\"sung\":{\"stretches\":[{\"from\":0,\"to\":94},{\"from\":1314,\"to\":1440}]},\"lit\":{\"stretches\":[{\"from\":360,\"to\":1080}]}},{\"sung\":{\"stretches\":[{\"from\":552,\"to\":737}]},\"lit\":{\"stretches\":[{\"from\":360,\"to\":1080}]}},{\"sung\":{\"stretches\":[{\"from\":1172,\"to\":1382}]},\"lit\":{\"stretches\":[]}},{\"sung\":{\"stretches\":[{\"from\":686,\"to\":881}]},\"lit\":{\"stretches\":[{\"from\":360,\"to\":1080}]}},{\"sung\":{\"stretches\":[{\"from\":121,\"to\":301}]},\"lit\":{\"stretches\":[{\"from\":1200,\"to\":1290}]}}]},{\"number\":6,\"entries\":[{\"sung\":{\"stretches\":[{\"from\":639,\"to\":844}]},\"lit\":{\"stretches\":[]}},{\"sung\":{\"stretches\":[{\"from\":0,\"to\":64},{\"from\":1290,\"to\":1440}]},\"lit\":{\"stretches\":[{\"from\":360,\"to\":1080}]}},{\"sung\":{\"stretches\":[{\"from\":526,\"to\":711}]},\"lit\":{\"stretches\":[{\"from\":360,\"to\":1080}]}},{\"sung\":{\"stretches\":[{\"from\":1198,\"to\":1408}]},\"lit\":{\"stretches\":[]}},{\"sung\":{\"stretches\":[{\"from\":713,\"to\":908}]},\"lit\":{\"stretches\":[{\"from\":360,\"to\":1080}]}},{\"sung\":{\"stretches\":[{\"from\":101,\"to\":281}]},\"lit\":{\"stretches\":[{\"from\":1200,\"to\":1290}]}}]},{\"number\":7,\"entries\":[{\"sung\":{\"stretches\":[{\"from\":674,\"to\":879}]},\"lit\":{\"stretches\":[]}},{\"sung\":{\"stretches\":[{\"from\":0,\"to\":40},{\"from\":1274,\"to\":1440}]},\"lit\":{\"stretches\":[{\"from\":360,\"to\":1080}]}},{\"sung\":{\"stretches\":[{\"from\":512,\"to\":697}]},\"lit\":{\"stretches\":[{\"from\":360,\"to\":1080}]}},{\"sung\":{\"stretches\":[{\"from\":1224,\"to\":1434}]},\"lit\":{\"stretches\":[]}},{\"sung\":{\"stretches\":[{\"from\":731,\"to\":926}]},\"lit\":{\"stretches\":[{\"from\":360,\"to\":1080}]}},{\"sung\":{\"stretches\":[{\"from\":83,\"to\":263}]},\"lit\":{\"stretches\":[{\"from\":1200,\"to\":1290}]}}]},{\"number\":8,\"entries\":[{\"sung\":{\"stretches\":[{\"from\":709,\"to\":914}]},\"lit\":{\"stretches\":[]}},{\"sung\":{\"stretches\":[{\"from\":0,\"to\":24},{\"from\":1264,\"to\":1440}]},\"lit\":{\"stretches\":[{\"from\":360,\"to\":1080}]}},{\"sung\":{\"stretches\":[{\"from\":504,\"to\":689}]},\"lit\":{\"stretches\":[{\"from\":360,\"to\":1080}]}},{\"sung\":{\"stretches\":[{\"from\":1250,\"to\":1440}]},\"lit\":{\"stretches\":[]}},{\"sung\":{\"stretches\":[{\"from\":743,\"to\":938}]},\"lit\":{\"stretches\":[{\"from\":360,\"to\":1080}]}},{\"sung\":{\"stretches\":[{\"from\":70,\"to\":250}]},\"lit\":{\"stretches\":[{\"from\":1200,\"to\":1290}]}}]},{\"number\":9,\"entries\":[{\"sung\":{\"stretches\":[{\"from\":744,\"to\":949}]},\"lit\":{\"stretches\":[]}},{\"sung\":{\"stretches\":[{\"from\":0,\"to\":14},{\"from\":1258,\"to\":1440}]},\"lit\":{\"stretches\":[{\"from\":360,\"to\":1080}]}},{\"sung\":{\"stretches\":[{\"from\":501,\"to\":686}]},\"lit\":{\"stretches\":[{\"from\":360,\"to\":1080}]}},{\"sung\":{\"stretches\":[{\"from\":0,\"to\":20},{\"from\":1276,\"to\":1440}]},\"lit\":{\"stretches\":[]}},{\"sung\":{\"stretches\":[{\"from\":752,\"to\":947}]},\"lit\":{\"stretches\":[{\"from\":360,\"to\":1080}]}},{\"sung\":{\"stretches\":[{\"from\":60,\"to\":240}]},\"lit\":{\"stretches\":[{\"from\":1200,\"to\":1290}]}}]},{\"number\":10,\"entries\":[{\"sung\":{\"stretches\":[{\"from\":779,\"to\":984}]},\"lit\":{\"stretches\":[]}},{\"sung\":{\"stretches\":[{\"from\":0,\"to\":8},{\"from\":1255,\"to\":1440}]},\"lit\":{\"stretches\":[{\"from\":360,\"to\":1080}]}},{\"sung\":{\"stretches\":[{\"from\":499,\"to\":684}]},\"lit\":{\"stretches\":[{\"from\":360,\"to\":1080}]}},{\"sung\":{\"stretches\":[{\"from\":0,\"to\":46},{\"from\":1302,\"to\":1440}]},\"lit\":{\"stretches\":[]}},{\"sung\":{\"stretches\":[{\"from\":757,\"to\":952}]},\"lit\":{\"stretches\":[{\"from\":360,\"to\":1080}]}},{\"sung\":{\"stretches\":[{\"from\":53,\"to\":233}]},\"lit\":{\"stretches\":[{\"from\":1200,\"to\":1290}]}}]},{\"number\":11,\"entries\":[{\"sung\":{\"stretches\":[{\"from\":814,\"to\":1019}]},\"lit\":{\"stretches\":[]}},{\"sung\":{\"stretches\":[{\"from\":0,\"to\":5},{\"from\":1253,\"to\":1440}]},\"lit\":{\"stretches\":[{\"from\":360,\"to\":1080}]}},{\"sung\":{\"stretches\":[{\"from\":498,\"to\":683}]},\"lit\":{\"stretches\":[{\"from\":360,\"to\":1080}]}},{\"sung\":{\"stretches\":[{\"from\":0,\"to\":72},{\"from\":1328,\"to\":1440}]},\"lit\":{\"stretches\":[]}},{\"sung\":{\"stretches\":[{\"from\":761,\"to\":956}]},\"lit\":{\"stretches\":[{\"from\":360,\"to\":1080}]}},{\"sung\":{\"stretches\":[{\"from\":49,\"to\":229}]},\"lit\":{\"stretches\":[{\"from\":1200,\"to\":1290}]}}]},{\"number\":12,\"entries\":[{\"sung\":{\"stretches\":[{\"from\":849,\"to\":1054}]},\"lit\":{\"stretches\":[]}},{\"sung\":{\"stretches\":[{\"from\":0,\"to\":3},{\"from\":1252,\"to\":1440}]},\"lit\":{\"stretches\":[{\"from\":360,\"to\":1080}]}},{\"sung\":{\"stretches\":[{\"from\":497,\"to\":682}]},\"lit\":{\"stretches\":[{\"from\":360,\"to\":1080}]}},{\"sung\":{\"stretches\":[{\"from\":0,\"to\":98},{\"from\":1354,\"to\":1440}]},\"lit\":{\"stretches\":[]}},{\"sung\":{\"stretches\":[{\"from\":763,\"to\":958}]},\"lit\":{\"stretches\":[{\"from\":360,\"to\":1080}]}},{\"sung\":{\"stretches\":[{\"from\":47,\"to\":227}]},\"lit\":{\"stretches\":[{\"from\":1200,\"to\":1290}]}}]}]},\"nursery\":{\"cicadas\":{\"parents\":[],\"young\":[{\"name\":\"Bramble\",\"kind\":\"cicada\",\"genes\":{\"period\":1394,\"song\":173,\"note\":5},\"generation\":0},{\"name\":\"Fennel\",\"kind\":\"cicada\",\"genes\":{\"period\":1402,\"song\":213,\"note\":3},\"generation\":0},{\"name\":\"Wick\",\"kind\":\"cicada\",\"genes\":{\"period\":1461,\"song\":215,\"note\":3},\"generation\":0},{\"name\":\"Clover\",\"kind\":\"cicada\",\"genes\":{\"period\":1472,\"song\":195,\"note\":1},\"generation\":0}],\"hatches_on\":14},\"katydids\":{\"parents\":[],\"young\":[],\"hatches_on\":0},\"named\":4},\"notebook\":{\"reached\":[],\"best\":891,\"run\":0,\"dark_run\":0},\"id\":330359800,\"shelf\":{\"jars\":[null,null,null,null,null,null]},\"names\":{\"given\":{}},\"saves\":3}",
  "night-watch-listening/330359800/3/game": "{\"watch\":{\"stet_version\":2,\"cages\":[{\"singer\":{\"insect\":{\"name\":\"Ember\",\"kind\":\"cicada\",\"genes\":{\"period\":1475,\"song\":205,\"note\":2},\"generation\":0},\"clock\":{\"period\":1475,\"phase\":5100}},\"lighting\":{\"shade\":{\"up_at\":720,\"down_at\":720},\"lamp\":{\"lit_at\":1260,\"burns_for\":0}}},{\"singer\":{\"insect\":{\"name\":\"Vesper\",\"kind\":\"katydid\",\"genes\":{\"period\":1408,\"song\":190,\"note\":5},\"generation\":0},\"clock\":{\"period\":1408,\"phase\":26731}},\"lighting\":{\"shade\":{\"up_at\":360,\"down_at\":1080},\"lamp\":{\"lit_at\":1260,\"burns_for\":0}}},{\"singer\":{\"insect\":{\"name\":\"Sorrel\",\"kind\":\"cicada\",\"genes\":{\"period\":1396,\"song\":185,\"note\":4},\"generation\":0},\"clock\":{\"period\":1396,\"phase\":27477}},\"lighting\":{\"shade\":{\"up_at\":360,\"down_at\":1080},\"lamp\":{\"lit_at\":1260,\"burns_for\":0}}},{\"singer\":{\"insect\":{\"name\":\"Pip\",\"kind\":\"katydid\",\"genes\":{\"period\":1466,\"song\":210,\"note\":3},\"generation\":0},\"clock\":{\"period\":1466,\"phase\":19320}},\"lighting\":{\"shade\":{\"up_at\":720,\"down_at\":720},\"lamp\":{\"lit_at\":1260,\"burns_for\":0}}},{\"singer\":{\"insect\":{\"name\":\"Tansy\",\"kind\":\"cicada\",\"genes\":{\"period\":1488,\"song\":195,\"note\":0},\"generation\":0},\"clock\":{\"period\":1488,\"phase\":12382}},\"lighting\":{\"shade\":{\"up_at\":360,\"down_at\":1080},\"lamp\":{\"lit_at\":1260,\"burns_for\":0}}},{\"singer\":{\"insect\":{\"name\":\"Juniper\",\"kind\":\"katydid\",\"genes\":{\"period\":1419,\"song\":180,\"note\":7},\"generation\":0},\"clock\":{\"period\":1419,\"phase\":13263}},\"lighting\":{\"shade\":{\"up_at\":720,\"down_at\":720},\"lamp\":{\"lit_at\":1200,\"burns_for\":90}}}],\"heard\":[{\"stretches\":[]},{\"stretches\":[]},{\"stretches\":[]},{\"stretches\":[]},{\"stretches\":[]},{\"stretches\":[]}],\"minute\":0,\"today\":{\"number\":14,\"entries\":[{\"sung\":{\"stretches\":[]},\"lit\":{\"stretches\":[]}},{\"sung\":{\"stretches\":[]},\"lit\":{\"stretches\":[]}},{\"sung\":{\"stretches\":[]},\"lit\":{\"stretches\":[]}},{\"sung\":{\"stretches\":[]},\"lit\":{\"stretches\":[]}},{\"sung\":{\"stretches\":[]},\"lit\":{\"stretches\":[]}},{\"sung\":{\"stretches\":[]},\"lit\":{\"stretches\":[]}}]},\"past\":[{\"number\":1,\"entries\":[{\"sung\":{\"stretches\":[{\"from\":464,\"to\":669}]},\"lit\":{\"stretches\":[]}},{\"sung\":{\"stretches\":[{\"from\":137,\"to\":327}]},\"lit\":{\"stretches\":[{\"from\":360,\"to\":1080}]}},{\"sung\":{\"stretches\":[{\"from\":735,\"to\":920}]},\"lit\":{\"stretches\":[{\"from\":360,\"to\":1080}]}},{\"sung\":{\"stretches\":[{\"from\":1068,\"to\":1278}]},\"lit\":{\"stretches\":[]}},{\"sung\":{\"stretches\":[{\"from\":419,\"to\":614}]},\"lit\":{\"stretches\":[{\"from\":360,\"to\":1080}]}},{\"sung\":{\"stretches\":[{\"from\":205,\"to\":385}]},\"lit\":{\"stretches\":[{\"from\":1200,\"to\":1290}]}}]},{\"number\":2,\"entries\":[{\"sung\":{\"stretches\":[{\"from\":499,\"to\":704}]},\"lit\":{\"stretches\":[]}},{\"sung\":{\"stretches\":[{\"from\":43,\"to\":233},{\"from\":1420,\"to\":1440}]},\"lit\":{\"stretches\":[{\"from\":360,\"to\":1080}]}},{\"sung\":{\"stretches\":[{\"from\":678,\"to\":863}]},\"lit\":{\"stretches\":[{\"from\":360,\"to\":1080}]}},{\"sung\":{\"stretches\":[{\"from\":1094,\"to\":1304}]},\"lit\":{\"stretches\":[]}},{\"sung\":{\"stretches\":[{\"from\":536,\"to\":731}]},\"lit\":{\"stretches\":[{\"from\":360,\"to\":1080}]}},{\"sung\":{\"stretches\":[{\"from\":184,\"to\":364}]},\"lit\":{\"stretches\":[{\"from\":1200,\"to\":1290}]}}]},{\"number\":3,\"entries\":[{\"sung\":{\"stretches\":[{\"from\":534,\"to\":739}]},\"lit\":{\"stretches\":[]}},{\"sung\":{\"stretches\":[{\"from\":0,\"to\":170},{\"from\":1378,\"to\":1440}]},\"lit\":{\"stretches\":[{\"from\":360,\"to\":1080}]}},{\"sung\":{\"stretches\":[{\"from\":633,\"to\":818}]},\"lit\":{\"stretches\":[{\"from\":360,\"to\":1080}]}},{\"sung\":{\"stretches\":[{\"from\":1120,\"to\":1330}]},\"lit\":{\"stretches\":[]}},{\"sung\":{\"stretches\":[{\"from\":598,\"to\":793}]},\"lit\":{\"stretches\":[{\"from\":360,\"to\":1080}]}},{\"sung\":{\"stretches\":[{\"from\":163,\"to\":343}]},\"lit\":{\"stretches\":[{\"from\":1200,\"to\":1290}]}}]},{\"number\":4,\"entries\":[{\"sung\":{\"stretches\":[{\"from\":569,\"to\":774}]},\"lit\":{\"stretches\":[]}},{\"sung\":{\"stretches\":[{\"from\":0,\"to\":128},{\"from\":1344,\"to\":1440}]},\"lit\":{\"stretches\":[{\"from\":360,\"to\":1080}]}},{\"sung\":{\"stretches\":[{\"from\":589,\"to\":774}]},\"lit\":{\"stretches\":[{\"from\":360,\"to\":1080}]}},{\"sung\":{\"stretches\":[{\"from\":1146,\"to\":1356}]},\"lit\":{\"stretches\":[]}},{\"sung\":{\"stretches\":[{\"from\":646,\"to\":841}]},\"lit\":{\"stretches\":[{\"from\":360,\"to\":1080}]}},{\"sung\":{\"stretches\":[{\"from\":142,\"to\":322}]},\"lit\":{\"stretches\":[{\"from\":1200,\"to\":1290}]}}]},{\"number\":5,\"entries\":[{\"sung\":{\"stretches\":[{\"from\":604,\"to\":809}]},\"lit\":{\"stretches\":[]}},{\"sung\":{\"stretches\":[{\"from\":0,\"to\":94},{\"from\":1314,\"to\":1440}]},\"lit\":{\"stretches\":[{\"from\":360,\"to\":1080}]}},{\"sung\":{\"stretches\":[{\"from\":552,\"to\":737}]},\"lit\":{\"stretches\":[{\"from\":360,\"to\":1080}]}},{\"sung\":{\"stretches\":[{\"from\":1172,\"to\":1382}]},\"lit\":{\"stretches\":[]}},{\"sung\":{\"stretches\":[{\"from\":686,\"to\":881}]},\"lit\":{\"stretches\":[{\"from\":360,\"to\":1080}]}},{\"sung\":{\"stretches\":[{\"from\":121,\"to\":301}]},\"lit\":{\"stretches\":[{\"from\":1200,\"to\":1290}]}}]},{\"number\":6,\"entries\":[{\"sung\":{\"stretches\":[{\"from\":639,\"to\":844}]},\"lit\":{\"stretches\":[]}},{\"sung\":{\"stretches\":[{\"from\":0,\"to\":64},{\"from\":1290,\"to\":1440}]},\"lit\":{\"stretches\":[{\"from\":360,\"to\":1080}]}},{\"sung\":{\"stretches\":[{\"from\":526,\"to\":711}]},\"lit\":{\"stretches\":[{\"from\":360,\"to\":1080}]}},{\"sung\":{\"stretches\":[{\"from\":1198,\"to\":1408}]},\"lit\":{\"stretches\":[]}},{\"sung\":{\"stretches\":[{\"from\":713,\"to\":908}]},\"lit\":{\"stretches\":[{\"from\":360,\"to\":1080}]}},{\"sung\":{\"stretches\":[{\"from\":101,\"to\":281}]},\"lit\":{\"stretches\":[{\"from\":1200,\"to\":1290}]}}]},{\"number\":7,\"entries\":[{\"sung\":{\"stretches\":[{\"from\":674,\"to\":879}]},\"lit\":{\"stretches\":[]}},{\"sung\":{\"stretches\":[{\"from\":0,\"to\":40},{\"from\":1274,\"to\":1440}]},\"lit\":{\"stretches\":[{\"from\":360,\"to\":1080}]}},{\"sung\":{\"stretches\":[{\"from\":512,\"to\":697}]},\"lit\":{\"stretches\":[{\"from\":360,\"to\":1080}]}},{\"sung\":{\"stretches\":[{\"from\":1224,\"to\":1434}]},\"lit\":{\"stretches\":[]}},{\"sung\":{\"stretches\":[{\"from\":731,\"to\":926}]},\"lit\":{\"stretches\":[{\"from\":360,\"to\":1080}]}},{\"sung\":{\"stretches\":[{\"from\":83,\"to\":263}]},\"lit\":{\"stretches\":[{\"from\":1200,\"to\":1290}]}}]},{\"number\":8,\"entries\":[{\"sung\":{\"stretches\":[{\"from\":709,\"to\":914}]},\"lit\":{\"stretches\":[]}},{\"sung\":{\"stretches\":[{\"from\":0,\"to\":24},{\"from\":1264,\"to\":1440}]},\"lit\":{\"stretches\":[{\"from\":360,\"to\":1080}]}},{\"sung\":{\"stretches\":[{\"from\":504,\"to\":689}]},\"lit\":{\"stretches\":[{\"from\":360,\"to\":1080}]}},{\"sung\":{\"stretches\":[{\"from\":1250,\"to\":1440}]},\"lit\":{\"stretches\":[]}},{\"sung\":{\"stretches\":[{\"from\":743,\"to\":938}]},\"lit\":{\"stretches\":[{\"from\":360,\"to\":1080}]}},{\"sung\":{\"stretches\":[{\"from\":70,\"to\":250}]},\"lit\":{\"stretches\":[{\"from\":1200,\"to\":1290}]}}]},{\"number\":9,\"entries\":[{\"sung\":{\"stretches\":[{\"from\":744,\"to\":949}]},\"lit\":{\"stretches\":[]}},{\"sung\":{\"stretches\":[{\"from\":0,\"to\":14},{\"from\":1258,\"to\":1440}]},\"lit\":{\"stretches\":[{\"from\":360,\"to\":1080}]}},{\"sung\":{\"stretches\":[{\"from\":501,\"to\":686}]},\"lit\":{\"stretches\":[{\"from\":360,\"to\":1080}]}},{\"sung\":{\"stretches\":[{\"from\":0,\"to\":20},{\"from\":1276,\"to\":1440}]},\"lit\":{\"stretches\":[]}},{\"sung\":{\"stretches\":[{\"from\":752,\"to\":947}]},\"lit\":{\"stretches\":[{\"from\":360,\"to\":1080}]}},{\"sung\":{\"stretches\":[{\"from\":60,\"to\":240}]},\"lit\":{\"stretches\":[{\"from\":1200,\"to\":1290}]}}]},{\"number\":10,\"entries\":[{\"sung\":{\"stretches\":[{\"from\":779,\"to\":984}]},\"lit\":{\"stretches\":[]}},{\"sung\":{\"stretches\":[{\"from\":0,\"to\":8},{\"from\":1255,\"to\":1440}]},\"lit\":{\"stretches\":[{\"from\":360,\"to\":1080}]}},{\"sung\":{\"stretches\":[{\"from\":499,\"to\":684}]},\"lit\":{\"stretches\":[{\"from\":360,\"to\":1080}]}},{\"sung\":{\"stretches\":[{\"from\":0,\"to\":46},{\"from\":1302,\"to\":1440}]},\"lit\":{\"stretches\":[]}},{\"sung\":{\"stretches\":[{\"from\":757,\"to\":952}]},\"lit\":{\"stretches\":[{\"from\":360,\"to\":1080}]}},{\"sung\":{\"stretches\":[{\"from\":53,\"to\":233}]},\"lit\":{\"stretches\":[{\"from\":1200,\"to\":1290}]}}]},{\"number\":11,\"entries\":[{\"sung\":{\"stretches\":[{\"from\":814,\"to\":1019}]},\"lit\":{\"stretches\":[]}},{\"sung\":{\"stretches\":[{\"from\":0,\"to\":5},{\"from\":1253,\"to\":1440}]},\"lit\":{\"stretches\":[{\"from\":360,\"to\":1080}]}},{\"sung\":{\"stretches\":[{\"from\":498,\"to\":683}]},\"lit\":{\"stretches\":[{\"from\":360,\"to\":1080}]}},{\"sung\":{\"stretches\":[{\"from\":0,\"to\":72},{\"from\":1328,\"to\":1440}]},\"lit\":{\"stretches\":[]}},{\"sung\":{\"stretches\":[{\"from\":761,\"to\":956}]},\"lit\":{\"stretches\":[{\"from\":360,\"to\":1080}]}},{\"sung\":{\"stretches\":[{\"from\":49,\"to\":229}]},\"lit\":{\"stretches\":[{\"from\":1200,\"to\":1290}]}}]},{\"number\":12,\"entries\":[{\"sung\":{\"stretches\":[{\"from\":849,\"to\":1054}]},\"lit\":{\"stretches\":[]}},{\"sung\":{\"stretches\":[{\"from\":0,\"to\":3},{\"from\":1252,\"to\":1440}]},\"lit\":{\"stretches\":[{\"from\":360,\"to\":1080}]}},{\"sung\":{\"stretches\":[{\"from\":497,\"to\":682}]},\"lit\":{\"stretches\":[{\"from\":360,\"to\":1080}]}},{\"sung\":{\"stretches\":[{\"from\":0,\"to\":98},{\"from\":1354,\"to\":1440}]},\"lit\":{\"stretches\":[]}},{\"sung\":{\"stretches\":[{\"from\":763,\"to\":958}]},\"lit\":{\"stretches\":[{\"from\":360,\"to\":1080}]}},{\"sung\":{\"stretches\":[{\"from\":47,\"to\":227}]},\"lit\":{\"stretches\":[{\"from\":1200,\"to\":1290}]}}]},{\"number\":13,\"entries\":[{\"sung\":{\"stretches\":[{\"from\":884,\"to\":1089}]},\"lit\":{\"stretches\":[]}},{\"sung\":{\"stretches\":[{\"from\":0,\"to\":2},{\"from\":1252,\"to\":1440}]},\"lit\":{\"stretches\":[{\"from\":360,\"to\":1080}]}},{\"sung\":{\"stretches\":[{\"from\":497,\"to\":682}]},\"lit\":{\"stretches\":[{\"from\":360,\"to\":1080}]}},{\"sung\":{\"stretches\":[{\"from\":0,\"to\":124},{\"from\":1380,\"to\":1440}]},\"lit\":{\"stretches\":[]}},{\"sung\":{\"stretches\":[{\"from\":765,\"to\":960}]},\"lit\":{\"stretches\":[{\"from\":360,\"to\":1080}]}},{\"sung\":{\"stretches\":[{\"from\":45,\"to\":225}]},\"lit\":{\"stretches\":[{\"from\":1200,\"to\":1290}]}}]}]},\"nursery\":{\"cicadas\":{\"parents\":[],\"young\":[{\"name\":\"Bramble\",\"kind\":\"cicada\",\"genes\":{\"period\":1394,\"song\":173,\"note\":5},\"generation\":0},{\"name\":\"Fennel\",\"kind\":\"cicada\",\"genes\":{\"period\":1402,\"song\":213,\"note\":3},\"generation\":0},{\"name\":\"Wick\",\"kind\":\"cicada\",\"genes\":{\"period\":1461,\"song\":215,\"note\":3},\"generation\":0},{\"name\":\"Clover\",\"kind\":\"cicada\",\"genes\":{\"period\":1472,\"song\":195,\"note\":1},\"generation\":0}],\"hatches_on\":14},\"katydids\":{\"parents\":[],\"young\":[],\"hatches_on\":0},\"named\":4},\"notebook\":{\"reached\":[],\"best\":922,\"run\":0,\"dark_run\":0},\"id\":330359800,\"shelf\":{\"jars\":[null,null,null,null,null,null]},\"names\":{\"given\":{}},\"saves\":3}",
  "night-watch-listening/330359800/3/time": "20522"
}
