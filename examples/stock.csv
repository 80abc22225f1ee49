ring,mate
GB21N35801,
GB17N91544,
GB16N80102,GB19N13370
GB22N46123,
GB18N02219,
DV16-0482-311,
GB24N60017,
