import ./samples { kirk, rider }

fn listed(names: [Str]) -> Text { names_of(names.map(name => rider(name, kirk(), 1))) }

expect listed(["Ailsa"]) == "Ailsa"
expect listed(["Ailsa", "Blair"]) == "Ailsa and Blair"
expect listed(["Ailsa", "Blair", "Calum"]) == "Ailsa, Blair and Calum"
