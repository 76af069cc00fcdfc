// The whole list through one writer, a row at a time.
pub fn whole_list(survey: Survey, appraised: Appraisal) -> Text {
  formats = List<csv.ColumnFormat>.filled(csv.column_names<HauledRow>().size, :general)
  var out = csv.Writer.for_people(',', formats, line_ending: :lf)
  has_costs = survey.conditions.has_costs()
  if has_costs { out.write_header<HauledRow>() } else { out.write_header<LogRow>() }
  for tree in survey.stand.trees() {
    felled = survey.cut(tree, appraised.plan)
    if has_costs {
      for row in hauled_rows(tree, felled) { out.write_record(row) }
    } else {
      for row in log_rows(tree, felled) { out.write_record(row) }
    }
  }

  out.take_text()
}
