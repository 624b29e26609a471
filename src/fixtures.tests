// A small school that several modules' tests share.
import time { Date }

pub const today = Date { year: 2027, month: 1, day: 7 }

pub const headings = "learner,lesson,date,conditions,junctions,mirrors,reversing\n"

pub const rules = """
  new grades: Learning, Practising, Ready
  old grade: 1 = nothing
  old grade: 2 = Learning
  old grade: 3 = Practising
  old grade: 4 = Practising
  old grade: 5 = Ready
  old skills: junctions, mirrors, reversing
  conditions: dark, rain
  stale after: 100 days
  expired after: 200 days
  new skill: Night junctions
    one lesson with: junctions, dark
    one lesson with: mirrors
  """
