ring,name,sex,father,mother
B05-6120431,Merckx,cock,,
B06-6204417,Witoog,hen,,
NL07-1840226,Dutch Girl,hen,,
B06-3011872,De Vos,cock,,
GB07N41120,Mealy Queen,hen,,
B08-6310054,Kleine,cock,B05-6120431,B06-6204417
B08-6310055,Zusje,hen,B05-6120431,B06-6204417
B09-6402318,Vosje,hen,B06-3011872,NL07-1840226
GB09N10233,Old Smoky,cock,,GB07N41120
GB10N22871,,hen,B06-3011872,GB07N41120
GB11N30412,The Emperor,cock,B08-6310054,B09-6402318
GB11N30419,Duchess,hen,GB09N10233,B08-6310055
GB11S08840,Gale Force,cock,GB08S77102,GB09S15563
GB08S77102,,cock,,
GB09S15563,,hen,,
GB12N44501,Pied Piper,cock,GB09N10233,GB10N22871
NL12-2209914,Tulip,hen,NL09-1177302,NL10-1593348
NL09-1177302,De Bliksem,cock,B05-6120431,
NL10-1593348,,hen,,
GB13N50127,Blue Boy,cock,GB11N30412,GB11N30419
GB14N61208,Silver Lady,hen,GB11N30412,NL12-2209914
GB14N61230,Storm Girl,hen,GB11S08840,GB11N30419
GB14W20455,Welsh Rose,hen,GB12W90311,
GB12W90311,,cock,,
GB15N70316,Dark Knight,cock,GB12N44501,GB14W20455
GB16N80102,Lerwick,cock,GB13N50127,GB14N61230
GB17N91544,Red Admiral,cock,GB15N70316,GB14N61208
DV16-0482-311,Lotte,hen,DV13-0482-77,DV14-0482-905
DV13-0482-77,Kaiser,cock,DV10-0482-12,B09-6402318
DV10-0482-12,,cock,,
DV14-0482-905,,hen,,
GB18N02219,Snowdrop,hen,GB13N50127,DV16-0482-311
GB19N13370,Skylark,hen,GB15N70316,GB16Z55018
GB16Z55018,Highland Lass,hen,GB11N30412,GB13Z40876
GB13Z40876,,hen,,
GB21N35801,North Star,cock,GB16N80102,GB19N13370
GB22N46123,Morning Glory,hen,GB17N91544,GB18N02219
GB24N60017,Young Hope,,GB21N35801,GB22N46123
