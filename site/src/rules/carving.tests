expect Carving.parse(".##\n##.")?.is_stone == [false, true, true, true, true, false]
expect Carving.parse(".##\n##") is none
expect Carving.parse("") is none
