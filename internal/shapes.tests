test "a shape needs something to vary, and a place for its check digits" {
  shape = each(
    Shape { pattern: "" },
    Shape { pattern: "ACC-1" },
    Shape { pattern: "É###" },
    Shape { pattern: "###@", check: :luhn },
    Shape { pattern: "###7", check: :ean },
    Shape { pattern: "GB#", check: :iban },
    Shape { pattern: "GB@@####", check: :iban },
  )

  expect Template.read(shape) is none
}
