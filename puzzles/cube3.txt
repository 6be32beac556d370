# The 3x3x3 cube. Each piece is named for the faces that it shows: up, down, front, back, right
# and left. Each turn is a clockwise quarter turn of a face.
pieces U D F B R L
pieces UF UB UR UL DF DB DR DL FR FL BR BL
pieces UFR UFL UBR UBL DFR DFL DBR DBL

turn U (U) (UF UL UB UR) (UFR UFL UBL UBR)
turn R (R) (UR BR DR FR) (UFR UBR DBR DFR)
turn F (F) (UF FR DF FL) (UFR DFR DFL UFL)
turn D (D) (DF DR DB DL) (DFR DBR DBL DFL)
turn L (L) (UL FL DL BL) (UFL DFL DBL UBL)
turn B (B) (UB BL DB BR) (UBR UBL DBL DBR)

# The turns carry these pairs to all 48 places where pieces touch.
neighbors U+UF D+DF F+UF B+UB R+UR L+UL UF+UFR
