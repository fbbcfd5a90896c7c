Floor G: 2 rooms, 7 walls, 2 doors, 0 findings

  Room G.01, Enquiries, Revenue
     12.00     m²  recorded
     +0.15     m²  east edge at (4000, 1500) moved 50 mm out, to share a wall with G.02
     12.15     m²  modelled

  Room G.02, Transport
      9.00     m²  recorded
     -0.0001   m²  the drawing differs from the record
     +0.0301   m²  north edge at (5605, 2990) moved 10 mm out, to keep a wall straight
     +0.1495   m²  west edge at (4100, 1495) moved 50 mm out, to share a wall with G.01
     +0.0005   m²  corners where two moved edges meet
      9.18     m²  modelled

Department  Rooms  Before m²  Change m²  Modelled m²
Revenue         1  12.00      +0.15        12.15
Transport       1   9.00      +0.18         9.18
