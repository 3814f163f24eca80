// Which of the page's screens is showing.

pub table Screen | label: Str {
  plan           | "Plan"
  tickets        | "Tickets"
  cut_list       | "Cut list"
}

pub var current = Screen.plan

pub fn show(screen: Screen) { @current = screen }
