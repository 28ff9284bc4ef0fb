Project: NMC811 additive screen

Mix LP57: 123.214286 g, for 120.250000 g after transfer losses
Ingredient  From     Purity %     Weigh g
LiPF6       PF-4N       99.99   15.598948
EC          EC-500      99.95   32.301220
EMC         EMC-100      99.9   75.407237
Total                          123.307405

Mix LP57 + 2% VC: 61.479592 g, for 60.000000 g after transfer losses
Ingredient  From            Purity %    Weigh g
VC          VC-25               99.5   1.235771
LP57        stock solution            60.295533
Total                                 61.531304

Makeup of LP57 + 2% VC
Material     wt%  M
LiPF6     12.406  -
EC        25.678  -
EMC       59.916  -
VC         2.000  -

Consumed by the project
Item                             Quantity    Cost
LiPF6 (PF-4N)                 15.598948 g  131.03
EC (EC-500)                   32.301220 g   11.63
EMC (EMC-100)                 75.407237 g   56.22
VC (VC-25)                     1.235771 g    6.92
Dry box                            90 min   60.00
Karl Fischer on LP57            2 samples   36.00
Karl Fischer on LP57 + 2% VC    2 samples   36.00
conductivity on LP57 + 2% VC     1 sample   12.50
Total consumed                             350.30

New bottles to order
Product          Needed g  On hand g  Bottles    Each    Cost
LiPF6 (PF-4N)   15.598948   4.000000        1  210.00  210.00
EMC (EMC-100)   75.407237  30.180000        1   75.00   75.00
VC (VC-25)       1.235771   0.000000        1  140.00  140.00
Total to order                                         425.00
