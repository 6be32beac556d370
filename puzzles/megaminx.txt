# The Megaminx. A is the top face, B to F surround it, G to K are opposite those, and L is the bottom.
# Seen from above, B to F go counterclockwise around A. Each turn is a clockwise fifth of a turn of
# its face, as you look at that face. Each piece is named for the faces that it shows.
pieces A B C D E F G H I J K L
pieces AB AC AD AE AF BC BF BI BJ CD CJ CK DE DG DK EF EG EH FH FI GH GK GL HI HL IJ IL JK JL KL
pieces ABC ABF ACD ADE AEF BCJ BFI BIJ CDK CJK DEG DGK EFH EGH FHI GHL GKL HIL IJL JKL

turn A (A) (AB AF AE AD AC) (ABC ABF AEF ADE ACD)
turn B (B) (AB BC BJ BI BF) (ABC BCJ BIJ BFI ABF)
turn C (C) (AC CD CK CJ BC) (ABC ACD CDK CJK BCJ)
turn D (D) (AD DE DG DK CD) (ACD ADE DEG DGK CDK)
turn E (E) (AE EF EH EG DE) (ADE AEF EFH EGH DEG)
turn F (F) (AF BF FI FH EF) (ABF BFI FHI EFH AEF)
turn G (G) (DG EG GH GL GK) (DEG EGH GHL GKL DGK)
turn H (H) (EH FH HI HL GH) (EFH FHI HIL GHL EGH)
turn I (I) (BI IJ IL HI FI) (BFI BIJ IJL HIL FHI)
turn J (J) (BJ CJ JK JL IJ) (BCJ CJK JKL IJL BIJ)
turn K (K) (CK DK GK KL JK) (CDK DGK GKL JKL CJK)
turn L (L) (GL HL IL JL KL) (GHL HIL IJL JKL GKL)

neighbors A+AB B+AB C+AC D+AD E+AE F+AF G+GL H+HL I+IL J+JL K+KL L+KL AB+ABC
