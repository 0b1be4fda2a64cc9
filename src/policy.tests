import ./samples { day, rules_text }

fn mistakes_in(text: Str) -> List<Text> {
  _ = parse(text) catch e { return e.problems.map(problem => problem.text()) }
  []
}

test "rules may have comments, capitals and Windows line endings" {
  extra = "\r\n\r\nFollow up everyone = Yes\r\nholidays = 2027-01-18; 2027-02-15;\r\nshutoff_wording = Ask at desk #2 = fast"
  policy = parse("\u{feff}# Ours\r\n{rules_text}{extra}")
  expect policy.consent_days == 45 and policy.hanger_days == 3 and policy.follow_up_everyone
  expect policy.holidays.keys() == [day("2027-01-18"), day("2027-02-15")]
  expect policy.shutoff_wording == "Ask at desk #2 = fast"
}

test "every mistake is reported at once" {
  text = rules_text.replace("shutoff_days", "shutof_days").replace("= 3", "= -3")
  expect mistakes_in("{text}\nphone = 1\nholidays = 1/18/27\nfollow_up_everyone = y\nhello") == [
    "rules.txt: shutoff_days: expected a whole number, but found nothing",
    "rules.txt:6: shutof_days: there's no such rule",
    "rules.txt:7: hanger_days: expected a whole number, but found \"-3\"",
    "rules.txt:10: phone: is given twice",
    "rules.txt:11: holidays: expected a date such as 2027-03-15, but found \"1/18/27\"",
    "rules.txt:12: follow_up_everyone: expected yes or no, but found \"y\"",
    "rules.txt:13: expected a line such as \"shutoff_days = 14\"",
  ]
}

test "mail_vacant is yes unless it says no" {
  expect parse("{rules_text}\n{each("", "mail_vacant =", "mail_vacant = Yes")}").mail_vacant
  expect not parse("{rules_text}\n{each("mail_vacant = no", "Mail vacant = NO")}").mail_vacant

  word = each("sometimes", "n", "false")
  expect mistakes_in("{rules_text}\nmail_vacant = {word}")
    == ["rules.txt:10: mail_vacant: expected yes or no, but found \"{word}\""]
}

test "a form can't be due before it's sent" {
  expect mistakes_in(rules_text.replace("= 45", "= 13")) == [
    "rules.txt: consent_return_days is more than consent_days, so forms would be due before they're sent",
  ]
}

test "the program's own wording can't call a supply lead-free" {
  rule = each("consent_wording", "shutoff_wording", "follow_up_wording")
  phrase =
    each("lead-free", "LEAD FREE", "lead\u{2011}free", "leadfree", "free of lead", "free from lead")
  expect mistakes_in("{rules_text}\n{rule} = Your water is now {phrase}!")
    == ["rules.txt:10: {rule}: can't say \"lead-free\", since it may be sent to a home that isn't"]
}

test "a sentence that ends in lead can be followed by one about free filters" {
  wording = "Boiling does not remove lead. Free filters are at the library."
  expect mistakes_in("{rules_text}\nshutoff_wording = {wording}").is_empty()
}

test "the words only say lead-free if they're in one clause" {
  (first, second) = each(("lead", "free of charge"), ("free", "of lead"), ("free", "from lead"))
  start = "{rules_text}\nconsent_wording = Call us, it's {first}"
  expect mistakes_in("{start}{each(". ", ", ", "; ", ": ", "! ", "? ")}{second}.").is_empty()
  expect mistakes_in("{start}{each(" ", "-", " - ", "_", ".", "\u{2014}")}{second}.").size == 1
}
