.^.^.^.^.^.^.^.^.^.^.^.^.^.^.^.^.^.^.^   ^.^.^.^.^.^.^.^.^.^.^.^.^.^.^.^.^.^.^.
\*o*o*o*o+------+------+-------------+   +-------------+------+------+o*o*o*o*/
 \*o*o*o*|N1 (@)|N2 /\/|N3 /\/\/\/\/\|   |/\/\/\/\/\ F3|\/\ F2|(@) F1|*o*o*o*/
  \*o*o*o|.a.b  |RED   |AMBER        |   |       $amber|   RED|  .a.b|o*o*o*/
   \*o*o*+------+------+------+------+   +------+------+------+------+*o*o*/
    \====|N4 /\/|N5      ,,   |N6 (@)|   |(@) F6|   ,,      F5|\/\ F4|====/
    /""""|GREEN | *\*\  ( o>  |r.gb  |   |  r.gb|  <o )  /*/* |=green|""""\
   /     +------+ *=\\\_/ )   +------+   +------+   ( \_///=* +------+     \
  /______|N7    |   *\___/    |N8 /\/|   |\/\ F8|    \___/*   |    F7|______\
 /     - | .\|/.|XXXXXXXXXXXXX|rag.  |   |  rag.|XXXXXXXXXXXXX|.\|/. | -     \
(o       | -(@)-+-------------+------+   +------+-------------+-(@)- |       o)
|#  <*>  |  \|/ |N9 /\/\/\/\/\/\/\/\/|   |\/\/\/\/\/\/\/\/\ F9| \|/  |  <*>  #|
|#       |ra..  |$blue               |   |                BLUE|  ra..|       #|
[========+------+--------------------+   +--------------------+------+========]
 !( O )!i!i!i!i!i!i!i!i!i!( O )( O )!i   i!( O )( O )!i!i!i!i!i!i!i!i!i!( O )!
   '-'     near side       '-'  '-'         '-'  '-'        far side     '-'
