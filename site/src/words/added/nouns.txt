abduction aberration abnormality abrasion abstraction absurdity acceleration accommodation
accreditation accumulation acquisition activation addiction administration adoption adversity
affection affiliation affinity affirmation affliction aggression allegation allocation allusion
altercation ambiguity amenity amputation animation animosity annexation annotation annuity antiquity
app apprehension appropriation aspiration assassination assertion atrocity attribution audition
augmentation authorization aversion awakening backing bearing beating beginning belonging billing
binding blogger bombing booking borrowing briefing calibration calling cancellation capability
carving casing casting categorization certification changeling characterization christening
clarification classification clearing clipping coalition coating collaboration collective coloring
coming commemoration commodity commonality compensation compilation completion complexion
compression compulsion computation concentration conception concession concoction concussion
condemnation configuration confirmation confiscation confrontation connotation consolation
consultation contention contraction contradiction convulsion coordination coronation correlation
corruption covering craving crossing customization cutting dealing deception deduction defection
deflection deformation deformity delegation deletion deliberation demolition demotion denomination
depiction depletion deposition depreciation depression derivation desertion designation detection
detention detonation deviation digression disability disagreement disconnection disparity
disposition disqualification disruption dissection dissertation dissolution distillation distortion
diversion dramatization dressing dropping duplication dwelling dysfunction earthling eccentricity
ejection elaboration elimination emission ending engraving escalation estimation etching eternity
ethnicity evacuation eventuality eviction exaggeration excavation exclusion execution exemption
exhalation expansion expiration exposition extinction extortion extraction extremity fabrication
failing fastening fatality festivity filing filling fitting fixation fixing flavoring fledgling
flirtation fluctuation footing foreboding formality formulation fortification fraternity frosting
frustration furnishing gathering gelding generality generalization greeting grouping hallucination
hanging happening hatchling heading hearing helping hesitation holding homecoming hostility housing
humiliation icing identification illumination impersonation implementation imposition impossibility
improbability improvisation impurity inauguration incantation incarnation inclination
incompatibility indentation induction inequality inequity infatuation infestation infidelity
infirmity inflammation inflection infraction inhalation inhibition initiation injection injunction
inkling innovation inoculation inquisition insecurity insertion insinuation integration intensity
interception intermission interpretation interrogation intervention intonation intrusion intuition
invasion invocation irregularity irritation jurisdiction justification killing landing leaning
leaving listing locality lodging longing mailing making malfunction manifestation manipulation
mapping marking matching medication meditation migration miscalculation miscommunication
misconception misgiving misinterpretation misrepresentation modulation molding monstrosity mooring
motivation mugging multiplication municipality musing narration nationality notation obscenity
obsession obstruction offering opening optimization orientation oscillation outpouring pairing
parting peculiarity perception permutation persecution planting posting practicality precaution
precondition premonition preoccupation preposition pressing presumption principality printing
probability proceeding procession proclamation progression prohibition projection pronunciation
proposition prosecution protection provision provocation rambling ramification ranking rating
realization rebellion reception recession recitation reckoning recollection reconciliation recording
recreation reduction reincarnation rejection relocation rendering rendition renovation
reorganization repercussion repetition representation reproduction resignation restoration
revelation revision rotation ruling rumbling salutation sampling scaffolding scolding screening
seasoning security sensibility sensitivity separation serving shooting shortcoming showing siding
sighting signing similarity simplification simulation sitting smattering sorority specialization
speculation spelling sprinkling standing stipulation stirring stuffing subdivision subheading
substitution subtraction suffering supposition suspension suspicion swelling tasting teaching
technicality telecommunication termination thanksgiving thrashing tracing training transcription
transfusion transgression tribulation trimming triviality underling underpinning undertaking
unveiling upbringing vaccination validation valuation variation verification viewing visitation
visualization vulnerability wandering washing wedding whipping whispering wrapping wrongdoing
yearning
