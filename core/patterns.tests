fn format(sample: Str) -> Format? { format_of(try normalize(sample)) }

test "addresses and identifiers are recognized" {
  expect format(" Ann.Lee@example.com ") == :email
  expect format(each("https://example.com/?to=a@b.c", "www.example.com")) == :url
  expect format("123E4567-E89B-12D3-A456-426614174000") == :uuid
  expect format(each("192.0.2.1", "2001:db8::1")) == :ip_address
  expect format(each("SKU-0042", "a1")) == :code
}

test "dates and times are recognized" {
  expect format(
    each(
      "2027-01-07",
      "7/1/27",
      "07.01.2027",
      "2027-01-07T09:30:00Z",
      "7 Jan 2027",
      "May 3rd, 2026",
    )
  ) == :date

  expect format(each("9:30", "09:30:15", "9:30 PM")) == :time
}

test "phone numbers are told from other numbers" {
  expect format(each("+15550100123", "(555) 010-0123", "555-0100", "020 7946 0000")) == :phone
  expect format(each("5550100123", "-1234567", "+1234567.50", "$1,200.00", "12,5 €", "7%"))
    == :number
}

test "anything else is a boolean, text or no value" {
  expect format(each("TRUE", "no")) == :boolean
  expect format(each("Ann Lee", "12 High Street", "@ann", "...", "May")) == :text
  expect format(each("", "  ", "NULL", "N/A")) is none
}

test "only amounts in brackets, and zeros with one word, count as something plainer" {
  expect plainer("($1,200.00)") == "-$1,200.00" and plainer("(0.00 USD)") == "-0.00"
  expect plainer(each("(555) 010-0123", "(555-0100)", "(none)", "A(1)", "()", ")5(")) is none
  expect plainer(each("10 kg", "0.5 kg", "0kg", "0 items left", "USD 0 net")) is none
}

expect shape_of("SKU-0042", :code) == "AAA-9999"
expect shape_of("Zoë Lee", :text) == "Aa Aa"
expect shape_of("10115", :number) == "99999"
expect shape_of("$1,200.00", :number) == shape_of("$7.50", :number)
expect shape_of("Leave it at the back door", :text) == shape_of("Ring twice and then wait", :text)

test "any sample has a shape" (sample: Text) {
  if format(sample) is some(found) { expect not shape_of(sample, found).is_empty() }
}
