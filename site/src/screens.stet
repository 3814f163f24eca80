// Which of the page's screens is showing.

pub table Screen | label: Str {
  plan           | "Plan"
  tickets        | "Tickets"
}

pub var current = Screen.plan

pub fn show(screen: Screen) { @current = screen }
