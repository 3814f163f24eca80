// Which of the page's screens is showing.

pub table Screen | label: Str {
  parts          | "Parts lists"
  plan           | "Plan"
  tickets        | "Tickets"
  cut_list       | "Cut list"
}

pub var current = Screen.plan

pub fn show(screen: Screen) { @current = screen }
