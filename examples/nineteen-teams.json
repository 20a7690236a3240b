{
  "places": 4,
  "departments": [
    {"name": "Physics", "cap": 1},
    {"name": "Medicine", "cap": 2},
    {"name": "Engineering", "cap": 1},
    {"name": "Biology", "cap": 1},
    {"name": "Humanities", "cap": 1}
  ],
  "career_stages": [
    {"name": "early-career", "reserved": 1},
    {"name": "mid-career"},
    {"name": "senior"}
  ],
  "proposals": [
    {"id": "P01", "title": "Cold-atom gravity sensors", "department": "Physics", "career_stage": "senior"},
    {"id": "P02", "title": "Dark matter in dwarf galaxies", "department": "Physics", "career_stage": "mid-career"},
    {"id": "P03", "title": "Topological lasers", "department": "Physics", "career_stage": "early-career"},
    {"id": "P04", "title": "Quiet qubits", "department": "Physics", "career_stage": "senior"},
    {"id": "P05", "title": "Phage therapy for burns", "department": "Medicine", "career_stage": "senior"},
    {"id": "P06", "title": "Sleep and stroke recovery", "department": "Medicine", "career_stage": "mid-career"},
    {"id": "P07", "title": "A blood test for sepsis", "department": "Medicine", "career_stage": "senior"},
    {"id": "P08", "title": "Gut bacteria in infancy", "department": "Medicine", "career_stage": "early-career"},
    {"id": "P09", "title": "Self-healing concrete", "department": "Engineering", "career_stage": "mid-career"},
    {"id": "P10", "title": "Tidal turbines for rivers", "department": "Engineering", "career_stage": "senior"},
    {"id": "P11", "title": "Sodium batteries", "department": "Engineering", "career_stage": "mid-career"},
    {"id": "P12", "title": "Soft surgical robots", "department": "Engineering", "career_stage": "early-career"},
    {"id": "P13", "title": "Peatland recovery", "department": "Biology", "career_stage": "mid-career"},
    {"id": "P14", "title": "How bees find their way", "department": "Biology", "career_stage": "senior"},
    {"id": "P15", "title": "Heat-tolerant wheat", "department": "Biology", "career_stage": "senior"},
    {"id": "P16", "title": "Ports of the Indian Ocean", "department": "Humanities", "career_stage": "senior"},
    {"id": "P17", "title": "Recording endangered songs", "department": "Humanities", "career_stage": "early-career"},
    {"id": "P18", "title": "The first public libraries", "department": "Humanities", "career_stage": "mid-career"},
    {"id": "P19", "title": "Law before writing", "department": "Humanities", "career_stage": "senior"}
  ],
  "reviewers": [
    "Abara",
    "Bianchi",
    "Chen",
    "Dubois",
    "Eriksen",
    "Farouk",
    "Gupta",
    "Haddad",
    "Ito",
    "Jones",
    "Kowalski",
    "Lopez",
    "Mensah"
  ],
  "conflicts": [
    {"reviewer": "Abara", "proposal": "P01"},
    {"reviewer": "Abara", "proposal": "P04"},
    {"reviewer": "Chen", "proposal": "P05"},
    {"reviewer": "Farouk", "proposal": "P11"},
    {"reviewer": "Ito", "proposal": "P13"},
    {"reviewer": "Lopez", "proposal": "P07"}
  ],
  "ballots": [
    {"reviewer": "Abara", "ranking": ["P13", "P17", "P11", "P07", "P01", "P04", "P02", "P05"]},
    {"reviewer": "Bianchi", "ranking": ["P05", "P01", "P13", "P04", "P11", "P06", "P07"]},
    {"reviewer": "Chen", "ranking": ["P05", "P01", "P04", "P14", "P13", "P11", "P10", "P16", "P06"]},
    {"reviewer": "Dubois", "ranking": ["P04", "P05", "P11", "P01", "P07", "P16", "P06", "P13"]},
    {"reviewer": "Eriksen", "ranking": ["P01", "P07", "P08", "P05", "P11", "P04", "P13"]},
    {"reviewer": "Farouk", "ranking": ["P01", "P11", "P05", "P07", "P15", "P18", "P16"]},
    {"reviewer": "Gupta", "ranking": ["P01", "P11", "P04", "P05", "P13", "P06", "P03"]},
    {"reviewer": "Haddad", "ranking": ["P07", "P01", "P13", "P11", "P05", "P04", "P02", "P09", "P10"]},
    {"reviewer": "Ito", "ranking": ["P01", "P11", "P07", "P05", "P15", "P04", "P13"]},
    {"reviewer": "Jones", "ranking": ["P01", "P10", "P11", "P02", "P05", "P09", "P18"]},
    {"reviewer": "Kowalski", "ranking": ["P05", "P01", "P16", "P11", "P04", "P03", "P09", "P06", "P02", "P07"]},
    {"reviewer": "Lopez", "ranking": ["P07", "P01", "P11", "P05", "P04", "P16", "P14", "P18", "P13", "P02"]},
    {"reviewer": "Mensah", "ranking": ["P04", "P05", "P01", "P07", "P11", "P14", "P09", "P16"]}
  ]
}
