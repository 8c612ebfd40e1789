// slow/first_start.py runs README.md's commands for real, and opens their links.
import system { FakeEnv }

const readme: Str = embed "../README.md"

// Each command under "Starting it", and the address that README.md then says to open.
fn ways_to_start() -> List<(Text, Text)> {
  section = readme.split_text("\n## ").list().first_where(it => it.starts_with("Starting it"))
    else panic("README.md has no such section")
  section.split_text("\n    ").list()[1..].map(step => {
    address = step.words().list().first_where(word => word.starts_with("http://"))
      else panic("it doesn't say what to open")
    (Text(step.cut('\n').0), Text(address))
  })
}

// `command` sets its variables as a shell's does, with NAME=value.
fn site_url_after(command: Str) -> Text {
  settings = command.words().list().filter(word => word.has('=')).map(word => word.cut('='))
  vars = Map.of(settings, ((name, value)) => (Text(name), Text(value else "")))
  with Env = FakeEnv { vars } {
    url: Text = "{site_url()}"
    url.strip_suffix("/") else url
  }
}

test "however README.md starts the app, a mail's links lead to the address that it says to open" {
  expect not ways_to_start().is_empty()
  for (command, address) in ways_to_start() { expect site_url_after(command) == address }
}

test "the links from an app that's online lead to its SITE_URL, and never to this machine" {
  expect site_url_after("SMTP=mail.internal:25 SITE_URL=https://app.example")
    == "https://app.example"
  expect site_url_after("SMTP=mail.internal:25") fails _
}
