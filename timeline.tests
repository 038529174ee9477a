test "the check on each drawing notices a wrong time, value, name or ruler" {
  diagram = parse<Int, Text>("5 | 0\nx | -a-", Legend([('a', "ant"), ('b', "bee")]))
  expect diagram.legend.reads_back("5 | 0\nx | -a-", diagram.lanes)
  wrong = each("5 | 0\nx | --a", "5 | 0\nx | -b-", "5 | 0\ny | -a-", "5 | 1\nx | -a-", "5 | 0", "")
  expect not diagram.legend.reads_back(wrong, diagram.lanes)
}
