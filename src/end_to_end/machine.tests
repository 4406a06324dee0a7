// The tests in this folder run the real main, on one of these simulated machines.
import server/scenarios { CommandResult, run_command, write_file }
import /src/main
import /src/route_list
import /src/samples { file_of }

pub const routes = """
  route,from,to,fare,minutes,wait
  K1,Khayelitsha,Wynberg,26.00,50,25
  K2,Khayelitsha,Nyanga,12.50,15,5
  K3,Khayelitsha,Mitchells Plain,12.00,15,5
  N1,Nyanga,Wynberg,9.05,25,15
  M1,Mitchells Plain,Wynberg,18.00,30,
  """

// Its ranks are spelled in several ways, and T6 has a stop partway.
pub const punctuated_routes = """
  route,from,to,fare,minutes
  T1,Langa,Bo-Kaap,5,5
  T2,Bo\u{2013}Kaap,Mitchell's Plain,5,5
  T3,Langa,Mitchell\u{b4}s Plain,50,50
  T6,Mitchell`s Plain,Cape Town,25,45
  T6,Mitchells Plain,Athlone,14,25
  T6,Athlone,Cape Town,13,20
  T7,Mitchells Plain,Cape Town,30,70
  T8,Bo Kaap,Cape Town,6,4
  """

// As a spreadsheet might export it. Two routes share a name, and some trips tie on a measure.
pub const exported_routes = [
  "\u{feff}Fare, To ,From,Route,Minutes,Wait",
  "R 10,Wynberg,Langa,Slow,30,",
  "20.00,Wynberg,Langa,Fast,15,5",
  `5,"Site C, North",Langa,T1,4,6`,
  `R5.0,wynberg,"site c, north",T2,10,0`,
  "7.5,Site B,Langa,T1,12,20",
  "1,Wynberg,Site B,T3,20,",
  "",
].join("\r\n")

pub const cape_town: [u8] = embed "../../examples/cape-town.csv"

// Runs a test's commands on a machine that has no files.
pub fn on_new_machine(scene: fn()) { scenarios.run(main.main, autostart: false, scene: scene) }

// Runs them on one where this list is in routes.csv, and has been packed into city.taxis.
pub fn with_routes(list: Str, scene: fn()) {
  scenarios.run(main.main, autostart: false, files: [("routes.csv", list)], () => {
    expect run_command("pack routes.csv city.taxis").exit_code == 0
    scene()
  })
}

pub fn with_city(scene: fn()) { with_routes(routes, scene) }

// Runs them on one that has only the example city, packed into city.taxis.
pub fn in_cape_town(scene: fn()) {
  on_new_machine(() => {
    write_file("city.taxis", file_of(route_list.parse(cape_town).city))
    scene()
  })
}

pub fn refused(message: Str) -> CommandResult {
  CommandResult { exit_code: 2, stderr: "taxis: {message}\n" }
}
