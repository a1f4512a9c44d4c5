// The browser's print dialog. It's behind a port, since a test can't see it open.
pub port Printer {
  print()
}

pub data BrowserPrinter {}

pub BrowserPrinter is Printer {
  fn print(self) {
    claim Window.print.calls.size == 1

    Window.print()
  }
}
