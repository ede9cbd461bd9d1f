--seed 100 --trails 2 --decoys 0 --check 596889
--seed 999000 --trails 2 --decoys 0 --check 981669
--seed 0 --trails 2 --decoys 1 --check 063218
--seed 1 --trails 2 --decoys 1 --check 545027
--seed 2 --trails 2 --decoys 1 --check 358708
--seed 3 --trails 2 --decoys 1 --check 837754
--seed 4 --trails 2 --decoys 1 --check 046927
--seed 5 --trails 2 --decoys 1 --check 604104
--seed 6 --trails 2 --decoys 1 --check 935531
--seed 7 --trails 2 --decoys 1 --check 427971
--seed 8 --trails 2 --decoys 1 --check 790159
--seed 9 --trails 2 --decoys 1 --check 350737
--seed 101 --trails 2 --decoys 1 --check 921457
--seed 999001 --trails 2 --decoys 1 --check 814873
--seed 102 --trails 2 --decoys 2 --check 102930
--seed 999002 --trails 2 --decoys 2 --check 606141
--seed 103 --trails 2 --decoys 3 --check 221396
--seed 999003 --trails 2 --decoys 3 --check 357811
--seed 104 --trails 2 --decoys 4 --check 285196
--seed 999004 --trails 2 --decoys 4 --check 521568
--seed 105 --trails 3 --decoys 0 --check 258404
--seed 999005 --trails 3 --decoys 0 --check 343095
--seed 106 --trails 3 --decoys 1 --check 256396
--seed 999006 --trails 3 --decoys 1 --check 637614
--seed 107 --trails 3 --decoys 2 --check 752842
--seed 999007 --trails 3 --decoys 2 --check 018242
--seed 108 --trails 3 --decoys 3 --check 949521
--seed 999008 --trails 3 --decoys 3 --check 443227
--seed 109 --trails 3 --decoys 4 --check 322355
--seed 999009 --trails 3 --decoys 4 --check 710224
--seed 110 --trails 3 --decoys 5 --check 770711
--seed 999010 --trails 3 --decoys 5 --check 619389
--seed 111 --trails 3 --decoys 6 --check 316372
--seed 999011 --trails 3 --decoys 6 --check 962465
--seed 112 --trails 4 --decoys 0 --check 213462
--seed 999012 --trails 4 --decoys 0 --check 346501
--seed 113 --trails 4 --decoys 1 --check 465413
--seed 999013 --trails 4 --decoys 1 --check 976340
--seed 114 --trails 4 --decoys 2 --check 960406
--seed 999014 --trails 4 --decoys 2 --check 502981
--seed 115 --trails 4 --decoys 3 --check 188436
--seed 999015 --trails 4 --decoys 3 --check 173770
--seed 116 --trails 4 --decoys 4 --check 212189
--seed 999016 --trails 4 --decoys 4 --check 702738
--seed 0 --trails 4 --decoys 5 --check 779111
--seed 1 --trails 4 --decoys 5 --check 275167
--seed 2 --trails 4 --decoys 5 --check 922280
--seed 3 --trails 4 --decoys 5 --check 687550
--seed 4 --trails 4 --decoys 5 --check 944082
--seed 5 --trails 4 --decoys 5 --check 497879
--seed 6 --trails 4 --decoys 5 --check 037167
--seed 7 --trails 4 --decoys 5 --check 227490
--seed 8 --trails 4 --decoys 5 --check 016700
--seed 9 --trails 4 --decoys 5 --check 106639
--seed 10 --trails 4 --decoys 5 --check 381712
--seed 11 --trails 4 --decoys 5 --check 155537
--seed 12 --trails 4 --decoys 5 --check 779594
--seed 13 --trails 4 --decoys 5 --check 563631
--seed 14 --trails 4 --decoys 5 --check 229164
--seed 15 --trails 4 --decoys 5 --check 380677
--seed 16 --trails 4 --decoys 5 --check 836373
--seed 17 --trails 4 --decoys 5 --check 686583
--seed 18 --trails 4 --decoys 5 --check 421126
--seed 19 --trails 4 --decoys 5 --check 927695
--seed 20 --trails 4 --decoys 5 --check 070188
--seed 21 --trails 4 --decoys 5 --check 939577
--seed 22 --trails 4 --decoys 5 --check 012630
--seed 23 --trails 4 --decoys 5 --check 060772
--seed 24 --trails 4 --decoys 5 --check 075843
--seed 25 --trails 4 --decoys 5 --check 228195
--seed 26 --trails 4 --decoys 5 --check 455246
--seed 27 --trails 4 --decoys 5 --check 251838
--seed 28 --trails 4 --decoys 5 --check 743731
--seed 29 --trails 4 --decoys 5 --check 110206
--seed 30 --trails 4 --decoys 5 --check 920329
--seed 31 --trails 4 --decoys 5 --check 415794
--seed 32 --trails 4 --decoys 5 --check 527682
--seed 33 --trails 4 --decoys 5 --check 369980
--seed 34 --trails 4 --decoys 5 --check 302918
--seed 35 --trails 4 --decoys 5 --check 085544
--seed 36 --trails 4 --decoys 5 --check 257595
--seed 37 --trails 4 --decoys 5 --check 282171
--seed 38 --trails 4 --decoys 5 --check 059831
--seed 39 --trails 4 --decoys 5 --check 202471
--seed 40 --trails 4 --decoys 5 --check 917039
--seed 41 --trails 4 --decoys 5 --check 621914
--seed 42 --trails 4 --decoys 5 --check 172354
--seed 43 --trails 4 --decoys 5 --check 972808
--seed 44 --trails 4 --decoys 5 --check 754138
--seed 45 --trails 4 --decoys 5 --check 550268
--seed 46 --trails 4 --decoys 5 --check 753754
--seed 47 --trails 4 --decoys 5 --check 586406
--seed 48 --trails 4 --decoys 5 --check 341315
--seed 49 --trails 4 --decoys 5 --check 638525
--seed 50 --trails 4 --decoys 5 --check 172004
--seed 51 --trails 4 --decoys 5 --check 313712
--seed 52 --trails 4 --decoys 5 --check 099106
--seed 53 --trails 4 --decoys 5 --check 121028
--seed 54 --trails 4 --decoys 5 --check 168411
--seed 55 --trails 4 --decoys 5 --check 353642
--seed 56 --trails 4 --decoys 5 --check 540690
--seed 57 --trails 4 --decoys 5 --check 927832
--seed 58 --trails 4 --decoys 5 --check 493486
--seed 59 --trails 4 --decoys 5 --check 697075
--seed 117 --trails 4 --decoys 5 --check 293073
--seed 999017 --trails 4 --decoys 5 --check 750732
--seed 118 --trails 4 --decoys 6 --check 989823
--seed 999018 --trails 4 --decoys 6 --check 983368
--seed 119 --trails 4 --decoys 7 --check 237465
--seed 999019 --trails 4 --decoys 7 --check 943657
--seed 120 --trails 4 --decoys 8 --check 940836
--seed 999020 --trails 4 --decoys 8 --check 525677
--seed 121 --trails 5 --decoys 0 --check 747464
--seed 999021 --trails 5 --decoys 0 --check 960425
--seed 122 --trails 5 --decoys 1 --check 028103
--seed 999022 --trails 5 --decoys 1 --check 135845
--seed 123 --trails 5 --decoys 2 --check 403308
--seed 999023 --trails 5 --decoys 2 --check 316180
--seed 124 --trails 5 --decoys 3 --check 112101
--seed 999024 --trails 5 --decoys 3 --check 453412
--seed 125 --trails 5 --decoys 4 --check 147423
--seed 999025 --trails 5 --decoys 4 --check 375944
--seed 126 --trails 5 --decoys 5 --check 968420
--seed 999026 --trails 5 --decoys 5 --check 215787
--seed 127 --trails 5 --decoys 6 --check 767224
--seed 999027 --trails 5 --decoys 6 --check 421723
--seed 128 --trails 5 --decoys 7 --check 901657
--seed 999028 --trails 5 --decoys 7 --check 527288
--seed 129 --trails 5 --decoys 8 --check 895626
--seed 999029 --trails 5 --decoys 8 --check 062107
--seed 130 --trails 5 --decoys 9 --check 732307
--seed 999030 --trails 5 --decoys 9 --check 092086
--seed 0 --trails 5 --decoys 10 --check 979102
--seed 1 --trails 5 --decoys 10 --check 855582
--seed 2 --trails 5 --decoys 10 --check 742254
--seed 3 --trails 5 --decoys 10 --check 965847
--seed 4 --trails 5 --decoys 10 --check 051133
--seed 5 --trails 5 --decoys 10 --check 963078
--seed 6 --trails 5 --decoys 10 --check 936684
--seed 7 --trails 5 --decoys 10 --check 812627
--seed 8 --trails 5 --decoys 10 --check 364205
--seed 9 --trails 5 --decoys 10 --check 563418
--seed 131 --trails 5 --decoys 10 --check 082342
--seed 999031 --trails 5 --decoys 10 --check 511313
--seed 18446744073709551615 --trails 5 --decoys 10 --check 481174
--seed 0 --trails 2 --decoys 2 --difficulty hard --check 247080
--seed 1 --trails 2 --decoys 2 --difficulty hard --check 374418
--seed 2 --trails 2 --decoys 2 --difficulty hard --check 189055
--seed 3 --trails 2 --decoys 2 --difficulty hard --check 392045
--seed 4 --trails 2 --decoys 2 --difficulty hard --check 543737
--seed 5 --trails 2 --decoys 2 --difficulty hard --check 795194
--seed 122 --trails 2 --decoys 2 --difficulty hard --check 382900
--seed 999022 --trails 2 --decoys 2 --difficulty hard --check 889805
--seed 123 --trails 2 --decoys 3 --difficulty hard --check 513015
--seed 999023 --trails 2 --decoys 3 --difficulty hard --check 127518
--seed 124 --trails 2 --decoys 4 --difficulty hard --check 398499
--seed 999024 --trails 2 --decoys 4 --difficulty hard --check 310154
--seed 133 --trails 3 --decoys 3 --difficulty hard --check 375221
--seed 999033 --trails 3 --decoys 3 --difficulty hard --check 344674
--seed 134 --trails 3 --decoys 4 --difficulty hard --check 357226
--seed 999034 --trails 3 --decoys 4 --difficulty hard --check 017445
--seed 135 --trails 3 --decoys 5 --difficulty hard --check 004670
--seed 999035 --trails 3 --decoys 5 --difficulty hard --check 854058
--seed 136 --trails 3 --decoys 6 --difficulty hard --check 591813
--seed 999036 --trails 3 --decoys 6 --difficulty hard --check 758521
--seed 144 --trails 4 --decoys 4 --difficulty hard --check 569902
--seed 999044 --trails 4 --decoys 4 --difficulty hard --check 863618
--seed 0 --trails 4 --decoys 5 --difficulty hard --check 093804
--seed 1 --trails 4 --decoys 5 --difficulty hard --check 889326
--seed 2 --trails 4 --decoys 5 --difficulty hard --check 825439
--seed 3 --trails 4 --decoys 5 --difficulty hard --check 921500
--seed 4 --trails 4 --decoys 5 --difficulty hard --check 197085
--seed 5 --trails 4 --decoys 5 --difficulty hard --check 428266
--seed 6 --trails 4 --decoys 5 --difficulty hard --check 609846
--seed 7 --trails 4 --decoys 5 --difficulty hard --check 579226
--seed 8 --trails 4 --decoys 5 --difficulty hard --check 619072
--seed 9 --trails 4 --decoys 5 --difficulty hard --check 434199
--seed 10 --trails 4 --decoys 5 --difficulty hard --check 921150
--seed 11 --trails 4 --decoys 5 --difficulty hard --check 459571
--seed 12 --trails 4 --decoys 5 --difficulty hard --check 988106
--seed 13 --trails 4 --decoys 5 --difficulty hard --check 650036
--seed 14 --trails 4 --decoys 5 --difficulty hard --check 973747
--seed 15 --trails 4 --decoys 5 --difficulty hard --check 497480
--seed 16 --trails 4 --decoys 5 --difficulty hard --check 822603
--seed 17 --trails 4 --decoys 5 --difficulty hard --check 624194
--seed 18 --trails 4 --decoys 5 --difficulty hard --check 024524
--seed 19 --trails 4 --decoys 5 --difficulty hard --check 901741
--seed 20 --trails 4 --decoys 5 --difficulty hard --check 164666
--seed 21 --trails 4 --decoys 5 --difficulty hard --check 183708
--seed 22 --trails 4 --decoys 5 --difficulty hard --check 922424
--seed 23 --trails 4 --decoys 5 --difficulty hard --check 661234
--seed 24 --trails 4 --decoys 5 --difficulty hard --check 532473
--seed 25 --trails 4 --decoys 5 --difficulty hard --check 641739
--seed 26 --trails 4 --decoys 5 --difficulty hard --check 103810
--seed 27 --trails 4 --decoys 5 --difficulty hard --check 124738
--seed 28 --trails 4 --decoys 5 --difficulty hard --check 362344
--seed 29 --trails 4 --decoys 5 --difficulty hard --check 454907
--seed 145 --trails 4 --decoys 5 --difficulty hard --check 829251
--seed 999045 --trails 4 --decoys 5 --difficulty hard --check 962373
--seed 146 --trails 4 --decoys 6 --difficulty hard --check 400364
--seed 999046 --trails 4 --decoys 6 --difficulty hard --check 627141
--seed 147 --trails 4 --decoys 7 --difficulty hard --check 593141
--seed 999047 --trails 4 --decoys 7 --difficulty hard --check 047113
--seed 148 --trails 4 --decoys 8 --difficulty hard --check 742000
--seed 999048 --trails 4 --decoys 8 --difficulty hard --check 924113
--seed 155 --trails 5 --decoys 5 --difficulty hard --check 246301
--seed 999055 --trails 5 --decoys 5 --difficulty hard --check 394041
--seed 156 --trails 5 --decoys 6 --difficulty hard --check 682495
--seed 999056 --trails 5 --decoys 6 --difficulty hard --check 656469
--seed 157 --trails 5 --decoys 7 --difficulty hard --check 773787
--seed 999057 --trails 5 --decoys 7 --difficulty hard --check 007381
--seed 158 --trails 5 --decoys 8 --difficulty hard --check 618386
--seed 999058 --trails 5 --decoys 8 --difficulty hard --check 275711
--seed 159 --trails 5 --decoys 9 --difficulty hard --check 911078
--seed 999059 --trails 5 --decoys 9 --difficulty hard --check 879107
--seed 0 --trails 5 --decoys 10 --difficulty hard --check 198418
--seed 1 --trails 5 --decoys 10 --difficulty hard --check 394489
--seed 2 --trails 5 --decoys 10 --difficulty hard --check 514023
--seed 3 --trails 5 --decoys 10 --difficulty hard --check 634041
--seed 4 --trails 5 --decoys 10 --difficulty hard --check 414716
--seed 5 --trails 5 --decoys 10 --difficulty hard --check 913307
--seed 160 --trails 5 --decoys 10 --difficulty hard --check 475558
--seed 999060 --trails 5 --decoys 10 --difficulty hard --check 214678
