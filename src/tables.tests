// The tables that the command reads, as the tests write them.

pub table TableKind | file: Str      | heading: Str {
  cores             | "cores.csv"    | "top_tvd_m,bottom_tvd_m,ucs_mpa,tensile_mpa,friction_deg,poisson"
  old_cores         | "cores.csv"    | "top_md_m,bottom_md_m,ucs_mpa,tensile_mpa,friction_deg,poisson"
  stresses          | "stresses.csv" | "tvd_m,vertical_mpa,max_horizontal_mpa,min_horizontal_mpa,max_azimuth_deg"
  water             | "water.csv"    | "tvd_m,pressure_mpa"
  path              | "path.csv"     | "md_m,inclination_deg,azimuth_deg"
  old_path          | "old-path.csv" | "md_m,inclination_deg,azimuth_deg"
  layers            | "layers.csv"   | "name,old_top_md_m,old_bottom_md_m,new_top_tvd_m,new_bottom_tvd_m"
}

// The text ends just as `rows` does, with or without a line break.
pub fn table_text(kind: TableKind, rows: Str = "") -> Text { "{kind.heading}\n{rows}" }
