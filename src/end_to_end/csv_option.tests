// What --csv prints.
import ../main { run_with, save_export }

with main

test "--csv lists made-up customers by number" {
  expect run_with("--customers 10 --csv") == 0
  expect Stdout.out == """
    company,customer,old,new,change,worst_month,worst_increase
    alder,1,113.00,118.00,5.00,2026-02,5.00
    alder,2,228.00,228.00,0.00,,
    alder,3,168.00,168.00,0.00,,
    alder,4,147.00,148.00,1.00,2026-04,1.00
    alder,5,227.82,228.00,0.18,2026-07,0.18
    alder,6,345.66,348.00,2.34,2026-11,2.00
    alder,7,348.00,348.00,0.00,,
    alder,8,168.00,168.00,0.00,,
    alder,9,598.00,637.82,39.82,2026-01,26.03
    alder,10,727.00,726.39,-0.61,,
    birch,1,74.11,73.75,-0.36,,
    birch,2,81.12,80.85,-0.27,,
    birch,3,116.08,115.94,-0.14,,
    birch,4,31.88,31.88,0.00,,
    birch,5,55.56,55.47,-0.09,,
    birch,6,65.88,65.88,0.00,,
    birch,7,62.65,62.59,-0.06,,
    birch,8,95.88,95.88,0.00,,
    birch,9,51.88,51.88,0.00,,
    birch,10,65.88,65.88,0.00,,

    """
}

test "--csv lists real customers" {
  lines: List<Text> = [
    "price,plan,note,customer,date,company",
    `1500.5,Fleet,"renewed, twice","Oak, ""Ash"" & Co",2025-06-01,alder`,
    `300.50,Team,,"Oak, ""Ash"" & Co",2026-06-21,alder`,
    "",
    "3.49,Solo,,7,2025-01-01,birch",
    "11.99,Max,,7,2026-04-16,birch",
    "60,Pro,,007,2025-01-01,alder",
    "30,Plus,,007,2026-04-21,alder",
    "60,Pro,,007,2026-05-01,alder",
    "30,Plus,,007,2026-09-21,alder",
  ]
  save_export("\u{feff}{lines.join("\r\n")}\r\n")
  expect run_with("--histories export.csv --csv") == 0
  expect Stdout.out == """
    company,customer,old,new,change,worst_month,worst_increase
    alder,007,610.00,629.03,19.03,2026-04,10.00
    alder,"Oak, \"\"Ash\"\" & Co",10406.00,10806.00,400.00,2026-06,400.00
    birch,7,114.08,113.85,-0.23,,

    """
}
