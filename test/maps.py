"""The maps that the scripts draw. A2-C1 is a street from A's road 2 to C's road 1."""
PYRAMID = "A1-B1 A2-C1 A3-D1 B2-D3 B3-C2 C3-D2"

# The true maps of Clover Cross 4 and The Pea-Souper 1.
CLOVER_4 = "A1-B1 A2-C1 A3-C4 A4-C3 B2-D1 B3-B4 C2-D2 D3-D4"
SOUPER_1 = ("A1-B1 A2-C1 A3-D1 B2-E1 B3-C2 C3-D2 D3-F1 E2-G1 E3-G3 F2-H1 F3-I1 G2-J1 H2-J3 H3-K1"
            " I2-L1 I3-L3 J2-K2 K3-M1 L2-N1 M2-N3 M3-N2")
