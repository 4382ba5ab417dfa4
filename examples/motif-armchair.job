# An armchair with a box cushion and a motif on each side of its back, in centimeters.
fabric width=137 across=22.5 along=32 repeat=half-drop motif.across=68.5 motif.along=8

panel inside-back    width=62 height=68 nap=down allowance=2 allowance.bottom=8
panel cushion-top    width=58 height=56 nap=down allowance=1.5
panel cushion-front  width=58 height=11 nap=down allowance=1.5
panel cushion-bottom width=58 height=56 nap=down allowance=1.5
panel cushion-left   width=56 height=11 nap=down allowance=1.5
panel cushion-right  width=56 height=11 nap=down allowance=1.5
panel cushion-back   width=58 height=11 nap=left allowance=1.5
panel border         width=62 height=18 nap=down allowance=2 allowance.bottom=4
panel outside-back   width=66 height=80 nap=down allowance=2
panel outside-left   width=64 height=46 nap=down allowance=2
panel outside-right  width=64 height=46 nap=down allowance=2
panel inside-left    width=60 height=48 nap=down allowance=2 allowance.bottom=8
panel inside-right   width=60 height=48 nap=down allowance=2 allowance.bottom=8
panel arm-left       width=14 height=44 nap=down allowance=1.5
panel arm-right      width=14 height=44 nap=down allowance=1.5

# Down the middle
seam inside-back.bottom cushion-top.top
seam cushion-top.bottom cushion-front.top
seam cushion-front.bottom cushion-bottom.top
seam cushion-front.bottom border.top

# Round the cushion
seam cushion-left.right cushion-front.left
seam cushion-front.right cushion-right.left

# Round the outside, level at the floor
seam outside-back.right@80 outside-left.left@46
seam outside-right.right@46 outside-back.left@80
seam outside-left.right@46 arm-left.left@44
seam arm-right.right@44 outside-right.left@46

motif inside-back top=24
motif outside-back top=24
