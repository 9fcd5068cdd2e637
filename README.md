# Lessons and Learners Ruler

Places exercise difficulty and learner skill on one scale. SPEC.md has the brief.
