test "an organization number needs its hyphen and its check digit" {
  expect is_org_number(each("556036-0793", "556016-0680", "202100-5489"))
  expect not is_org_number(each("556036-0794", "5560360793", "55603-60793", "556036-079x", ""))
}
