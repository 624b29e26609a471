# Learner Progress, New Syllabus

Carries driving lesson assessments from paper cards onto a differently divided syllabus.
