// Surveys as a file for a spreadsheet, with a row for each pole.
import browser
import csv
import ../../share/profile
import ../../share/units
import ../../src/surveys { FullSurvey }
import ./words

const headings: List<Text> = [
  "beach", "line", "date", "volunteer", "status", "survey_id", "distance_m", "out_mm", "back_mm",
  "repeat_mm", "height_mm",
]

pub fn download(name: Str, surveys: [FullSurvey]) {
  var sheet = csv.Writer.for_people(',', [:words, :words, :general, :words])
  sheet.write_row(headings)
  for survey in surveys { write_poles(edit sheet, survey) }

  // Excel needs the first character, to read the rest as UTF-8.
  Files.download(File(["\u{feff}{sheet.take_text()}"], "{name}.csv"))
}

fn write_poles(edit sheet: csv.Writer, survey: FullSurvey) {
  for pole, height in profile.heights(survey.steps) {
    step = survey.steps.get(pole - 1)  // No step leads to the marker.
    sheet.write_row([
      survey.setup.beach,
      survey.setup.name,
      "{survey.details.day}",
      survey.volunteer,
      words.progress_label(survey.progress),
      survey.version.id,
      units.in_meters(units.distance(survey.setup.spacing, pole)),
      cell(step?.out),
      cell(step?.back),
      cell(step?.repeat),
      "{height}",
    ])
  }
}

fn cell(reading: Int?) -> Text { "{reading else return ""}" }
