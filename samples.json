{
  "rooms": [
    {
      "name": "The Pantry",
      "rows": [
        "#######",
        "#  ####",
        "#     #",
        "# #.$ #",
        "#@  ###",
        "#######"
      ],
      "solution": "rruurrdL"
    },
    {
      "name": "Back Stairs",
      "rows": [
        "#######",
        "###  @#",
        "# $ # #",
        "# #.* #",
        "#     #",
        "##  ###",
        "#######"
      ],
      "solution": "lldddlluuRlddrrrruuullD"
    },
    {
      "name": "Loading Dock",
      "rows": [
        "########",
        "##   ###",
        "##$# $ #",
        "#  ... #",
        "# #$ # #",
        "#@   # #",
        "########"
      ],
      "solution": "rrruuuullDurrddrruLdlddllluuRRRddlUdlluuruurrD"
    },
    {
      "name": "The Cellar",
      "rows": [
        "#########",
        "###@ ####",
        "# $$$ ###",
        "# #..#  #",
        "#  ..   #",
        "### #$# #",
        "###     #",
        "#########"
      ],
      "solution": "rDDldRuuulDrddllluuRRurDlllddrrddrrrruulLLrrrddllUdrruulL"
    }
  ]
}
