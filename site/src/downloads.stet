// Files for a spreadsheet.
import browser
import csv
import ../../share/profile
import ../../share/units
import ../../src/line { Setup }
import ../../src/surveys { FullSurvey }
import ../../src/zone_history { ZoneHistory }
import ./words

const headings: List<Text> = [
  "beach", "line", "date", "volunteer", "status", "survey_id", "distance_m", "out_mm", "back_mm",
  "repeat_mm", "height_mm",
]

// Each survey has a row for each pole.
pub fn download(name: Str, surveys: [FullSurvey]) {
  var sheet = csv.Writer.for_people(',', [:words, :words, :general, :words])
  sheet.write_row(headings)
  for survey in surveys { write_poles(edit sheet, survey) }
  save(name, sheet.take_text())
}

fn save(name: Str, text: Str) {
  // Excel needs the first character, to read the rest as UTF-8.
  Files.download(File(["\u{feff}{text}"], "{name}.csv"))
}

fn write_poles(edit sheet: csv.Writer, survey: FullSurvey) {
  for pole, height in profile.heights(survey.steps) {
    step = survey.steps.get(pole - 1)  // No step leads to the marker.
    sheet.write_row([
      survey.setup.beach,
      survey.setup.name,
      "{survey.details.day}",
      survey.volunteer,
      words.progress_label(survey.progress),
      survey.version.id,
      units.in_meters(units.distance(survey.setup.spacing, pole)),
      cell(step?.out),
      cell(step?.back),
      cell(step?.repeat),
      "{height}",
    ])
  }
}

fn cell(reading: Int?) -> Text { "{reading else return ""}" }

const zone_headings: List<Text> = [
  "beach", "line", "zone", "from_m", "to_m", "date", "survey_id", "change_m3_per_m",
]

// Each zone has a row for each survey that counts.
pub fn download_zones(setup: Setup, zones: [ZoneHistory]) {
  var sheet = csv.Writer.for_people(',', [:words, :words, :words])
  sheet.write_row(zone_headings)
  for history in zones {
    zone = history.zone
    for figure in history.figures {
      sheet.write_row([
        setup.beach,
        setup.name,
        zone.name,
        units.in_meters(units.distance(setup.spacing, zone.from_pole)),
        units.in_meters(units.distance(setup.spacing, zone.to_pole)),
        "{figure.day}",
        figure.survey_id,
        figure.amount.map(units.in_exact_square_meters) else "",
      ])
    }
  }

  save("{setup.beach} {setup.name} zones", sheet.take_text())
}
