fabric width=137 across=22.5 along=32 repeat=half-drop

panel back  width=60 height=68 nap=down allowance=2 allowance.bottom=8
panel seat  width=58 height=56 nap=down allowance=1.5
panel front width=58 height=11 nap=down allowance=1.5
panel side  width=56 height=11 nap=down allowance=1.5

seam back.bottom seat.top
seam seat.bottom front.top
seam front.right@0 side.left@0
