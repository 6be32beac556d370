# The 4x4x4 cube. A piece's capitals are the faces that it shows, and its small letters are the inner
# slices that it's in. A capital turns a face, and a small letter the slice beside it.
pieces Ufr Ufl Ubr Ubl Dfr Dfl Dbr Dbl Fur Ful Fdr Fdl Bur Bul Bdr Bdl Ruf Rub Rdf Rdb Luf Lub
pieces Ldf Ldb
pieces UFr UFl UBr UBl URf URb ULf ULb DFr DFl DBr DBl DRf DRb DLf DLb FRu FRd FLu FLd BRu BRd
pieces BLu BLd
pieces UFR UFL UBR UBL DFR DFL DBR DBL

turn U (Ufr Ufl Ubl Ubr) (UFr ULf UBl URb) (UFl ULb UBr URf) (UFR UFL UBL UBR)
turn R (Ruf Rub Rdb Rdf) (URf BRu DRb FRd) (URb BRd DRf FRu) (UFR UBR DBR DFR)
turn F (Fur Fdr Fdl Ful) (UFr FRd DFl FLu) (UFl FRu DFr FLd) (UFR DFR DFL UFL)
turn D (Dfr Dbr Dbl Dfl) (DFr DRb DBl DLf) (DFl DRf DBr DLb) (DFR DBR DBL DFL)
turn L (Luf Ldf Ldb Lub) (ULf FLd DLb BLu) (ULb FLu DLf BLd) (UFL DFL DBL UBL)
turn B (Bur Bul Bdl Bdr) (UBr BLu DBl BRd) (UBl BLd DBr BRu) (UBR UBL DBL DBR)
turn u (Fur Luf Bul Rub) (Ful Lub Bur Ruf) (FRu FLu BLu BRu)
turn r (Ufr Bur Dbr Fdr) (Ubr Bdr Dfr Fur) (UFr UBr DBr DFr)
turn f (Ufr Rdf Dfl Luf) (Ufl Ruf Dfr Ldf) (URf DRf DLf ULf)
turn d (Fdr Rdb Bdl Ldf) (Fdl Rdf Bdr Ldb) (FRd BRd BLd FLd)
turn l (Ufl Fdl Dbl Bul) (Ubl Ful Dfl Bdl) (UFl DFl DBl UBl)
turn b (Ubr Lub Dbl Rdb) (Ubl Ldb Dbr Rub) (URb ULb DLb DRb)

# A wide turn takes a face and the slice beside it as one body, so glue between them doesn't jam it.
turn Uw (Ufr Ufl Ubl Ubr) (UFr ULf UBl URb) (UFl ULb UBr URf) (UFR UFL UBL UBR) (Fur Luf Bul Rub) (Ful Lub Bur Ruf) (FRu FLu BLu BRu)
turn Rw (Ruf Rub Rdb Rdf) (URf BRu DRb FRd) (URb BRd DRf FRu) (UFR UBR DBR DFR) (Ufr Bur Dbr Fdr) (Ubr Bdr Dfr Fur) (UFr UBr DBr DFr)
turn Fw (Fur Fdr Fdl Ful) (UFr FRd DFl FLu) (UFl FRu DFr FLd) (UFR DFR DFL UFL) (Ufr Rdf Dfl Luf) (Ufl Ruf Dfr Ldf) (URf DRf DLf ULf)
turn Dw (Dfr Dbr Dbl Dfl) (DFr DRb DBl DLf) (DFl DRf DBr DLb) (DFR DBR DBL DFL) (Fdr Rdb Bdl Ldf) (Fdl Rdf Bdr Ldb) (FRd BRd BLd FLd)
turn Lw (Luf Ldf Ldb Lub) (ULf FLd DLb BLu) (ULb FLu DLf BLd) (UFL DFL DBL UBL) (Ufl Fdl Dbl Bul) (Ubl Ful Dfl Bdl) (UFl DFl DBl UBl)
turn Bw (Bur Bul Bdl Bdr) (UBr BLu DBl BRd) (UBl BLd DBr BRu) (UBR UBL DBL DBR) (Ubr Lub Dbl Rdb) (Ubl Ldb Dbr Rub) (URb ULb DLb DRb)

neighbors Ufr+Ufl Ufr+UFr Ufr+URf UFr+UFl UFr+UFR URf+UFR
