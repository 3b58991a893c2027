accept
  accepted accepting acceptable reaccept
  unaccepted unaccepting unacceptable acceptably acceptability acceptableness acceptingly acceptedly reaccepted reaccepting
  unacceptably unacceptability unacceptableness

act
  acted acting active action actable react enact
  reacted reacting reactive reaction enacted enacting enactment enactable reenact inactive inaction actively activeness activity actionable actioned actioning actionless unacted unactable
  reactively reactiveness reactivity unreactive unreacted reenacted reenacting reenactment inactively inactivity inactiveness actionably unactionable

adapt
  adapted adapting adaptable adaptive adaptation readapt
  unadapted unadaptable unadaptive adaptably adaptability adaptableness adaptedness adaptively adaptiveness adaptivity adaptational readapted readapting readaptation
  unadaptability

agree
  agreed agreeing agreeable agreement disagree
  disagreed disagreeing disagreeable disagreement agreeably agreeability agreeableness
  disagreeably disagreeability disagreeableness

appoint
  appointed appointing appointment appointive disappoint reappoint
  disappointed disappointing disappointment reappointed reappointing reappointment unappointed
  disappointedly disappointingly

approve
  approved approving approval approvable disapprove reapprove
  disapproved disapproving disapproval unapproved unapproving approvingly reapproved reapproving reapproval
  disapprovingly

attract
  attracted attracting attractive attraction attractable
  unattracted unattractive attractively attractiveness
  unattractively unattractiveness

avoid
  avoided avoiding avoidable
  unavoided unavoidable avoidably avoidability
  unavoidably unavoidability unavoidableness

believe
  believed believing believable disbelieve misbelieve
  unbelieved unbelieving unbelievable believably believability believableness believingly disbelieved disbelieving misbelieved misbelieving
  unbelievably unbelievability unbelievableness unbelievingly disbelievingly

care
  cared caring careful careless
  uncared uncaring uncareful caringly carefully carefulness carelessly carelessness
  uncaringly uncarefully

change
  changed changing changeable changeful changeless
  unchanged unchanging unchangeable changeably changeability changeableness changefully changefulness changelessly changelessness
  unchangingly unchangingness unchangeably unchangeability unchangeableness

comfort
  comforted comforting comfortable comfortless discomfort
  uncomforted uncomforting uncomfortable comfortably comfortableness comfortingly comfortlessly discomforted discomforting
  uncomfortably uncomfortableness discomfortingly

compare
  compared comparing comparable comparative
  incomparable comparably comparability comparableness comparatively comparativeness
  incomparably incomparability incomparableness

connect
  connected connecting connectable connective connection disconnect reconnect misconnect
  unconnected disconnected disconnecting disconnection reconnected reconnecting reconnection misconnected misconnecting misconnection connectedly connectedness connectively connectivity connectional connectionless
  disconnectedly disconnectedness unconnectedly unconnectedness

control
  controlled controlling controllable
  uncontrolled uncontrollable controllably controllability
  uncontrollably uncontrollability

courage
  encourage discourage
  encouraged encouraging encouragement discouraged discouraging discouragement
  encouragingly discouragingly unencouraging undiscouraged

create
  created creating creative creation creatable recreate
  uncreated uncreative creatively creativeness creativity creational recreated recreating recreative recreation
  uncreatively recreational

cure
  cured curing curable curative cureless
  uncured uncurable incurable curably curability curableness curatively
  incurably incurability incurableness

deny
  denied denying deniable denial
  undenied undeniable deniably deniability
  undeniably undeniability undeniableness

desire
  desired desiring desirable desireless
  undesired undesirable desirably desirability desirableness
  undesirably undesirability undesirableness

doubt
  doubted doubting doubtful doubtless doubtable redoubt
  undoubted undoubting undoubtable redoubtable doubtingly doubtfully doubtfulness doubtlessly doubtlessness
  undoubtedly undoubtingly undoubtably redoubtably

ease
  eased easing easy easeful easement unease disease
  uneasy easily easiness easefully diseased
  uneasily uneasiness

effect
  effected effecting effective
  ineffective effectively effectiveness effectivity
  ineffectively ineffectiveness

emote
  emoted emoting emotive emotion
  emotively emotiveness emotivity emotional emotionless
  emotionally emotionality emotionalize unemotional emotionlessly emotionlessness

employ
  employed employing employable employment reemploy misemploy
  unemployed unemployable unemployment employability reemployed reemploying reemployment misemployed misemploying misemployment
  unemployability

event
  eventful eventless eventing
  uneventful eventfully eventfulness
  uneventfully uneventfulness

expect
  expected expecting expectable expectation
  unexpected expectedly expectedness expectably expectational
  unexpectedly unexpectedness

express
  expressed expressing expressly expressible expressive expression
  unexpressed inexpressible inexpressive unexpressive expressively expressiveness expressivity expressional expressionless
  inexpressibly inexpressibility inexpressively inexpressiveness expressionlessly expressionlessness

faith
  faithful faithless
  unfaithful faithfully faithfulness faithlessly faithlessness
  unfaithfully unfaithfulness

flex
  flexed flexing flexible flexion reflex
  inflexible flexibly flexibility unflexed reflexed reflexive reflexly
  inflexibly inflexibility inflexibleness reflexively reflexiveness reflexivity irreflexive

force
  forced forcing forceful forceless forcible enforce
  unforced forcedly forcefully forcefulness forcibly enforced enforcing enforceable enforcement
  unenforced unenforceable enforceability

forget
  forgetting forgetful forgettable
  unforgetting unforgettable forgettably forgettability forgetfully forgetfulness
  unforgettably unforgettability

form
  formed forming formal formless formable formative formation inform reform
  unformed formally formality formalness formalize formlessly formlessness formability formatively formational informed informing informal informative information misinform disinform reformed reforming reformable reformative reformation
  informally informality formalized formalizing formalizable formalization uninformed uninformative informatively informativeness informational misinformed misinforming misinformation disinformed disinformation unreformed unreformable irreformable reformational

friend
  friendly friendless friended friending unfriend
  unfriendly friendliness friendlessness unfriended unfriending
  unfriendliness

grace
  graced gracing graceful graceless disgrace
  ungraceful gracefully gracefulness gracelessly gracelessness disgraced disgracing disgraceful
  ungracefully ungracefulness disgracefully disgracefulness

hap
  happy hapless haply mishap
  unhappy happily happiness haplessly haplessness
  unhappily unhappiness

health
  healthy healthful
  unhealthy unhealthful healthily healthiness healthfully healthfulness
  unhealthily unhealthiness unhealthfully unhealthfulness

help
  helped helping helpful helpless
  unhelped unhelpful helpfully helpfulness helplessly helplessness
  unhelpfully unhelpfulness

honor
  honored honoring honorable dishonor
  unhonored honorably honorableness honorability dishonored dishonoring dishonorable
  dishonorably dishonorableness

imagine
  imagined imagining imaginable imaginative imagination reimagine
  unimagined unimaginable unimaginative imaginably imaginatively imaginativeness reimagined reimagining reimagination
  unimaginably unimaginatively unimaginativeness

joy
  joyful joyless enjoy
  joyfully joyfulness joylessly joylessness enjoyed enjoying enjoyable enjoyment
  enjoyably enjoyability enjoyableness unenjoyable unenjoyed

know
  knowing knowable
  unknowing unknowable knowingly knowingness knowability
  unknowingly unknowingness unknowably unknowability

law
  lawful lawless
  unlawful lawfully lawfulness lawlessly lawlessness
  unlawfully unlawfulness

like
  liked liking likely likable likeness unlike dislike
  unliked unlikely unlikable unlikeness likeliness likably likability likableness disliked disliking dislikable
  unlikeliness unlikability

love
  loved loving lovely lovable loveless
  unloved unloving unlovely unlovable lovingly lovingness loveliness lovably lovability lovableness lovelessly lovelessness
  unlovingly unloveliness unlovably unlovability

luck
  lucky luckless lucked lucking
  unlucky luckily luckiness lucklessly lucklessness
  unluckily unluckiness

manage
  managed managing manageable management mismanage
  unmanaged unmanageable manageably manageability manageableness mismanaged mismanaging mismanagement
  unmanageably unmanageability unmanageableness

mercy
  merciful merciless
  unmerciful mercifully mercifulness mercilessly mercilessness
  unmercifully unmercifulness

move
  moved moving movable movement remove
  unmoved unmoving unmovable immovable movingly movably movability movableness removed removing removable removal
  immovably immovability immovableness removably removability irremovable unremovable unremoved

nation
  national nationless
  nationally nationality nationalize
  nationalized nationalizing nationalization renationalize

nature
  natural natured
  unnatural naturally naturalness naturalize
  unnaturally unnaturalness naturalized naturalizing naturalization

norm
  normal normative normed normless
  normally normality normalness normalize normatively normativeness normativity normlessness
  normalized normalizing normalizable normalization renormalize

person
  personal personable
  impersonal personally personality personalize personably personableness
  impersonally impersonality impersonalize personalized personalizing personalizable personalization

place
  placed placing placeable placeless placement replace displace misplace emplace
  unplaced unplaceable placelessness replaced replacing replaceable replacement displaced displacing displaceable displacement misplaced misplacing misplacement emplaced emplacing emplacement
  irreplaceable unreplaceable unreplaced replaceability undisplaced

power
  powered powering powerful powerless empower repower
  unpowered powerfully powerfulness powerlessly powerlessness empowered empowering empowerment disempower repowered repowering
  disempowered disempowering disempowerment unempowered

predict
  predicted predicting predictable predictive prediction mispredict
  unpredicted unpredictable predictably predictability predictively predictiveness mispredicted mispredicting misprediction
  unpredictably unpredictability

reason
  reasoned reasoning reasonable reasonless
  unreasoned unreasoning unreasonable reasonably reasonability reasonableness
  unreasonably unreasonableness unreasoningly

rely
  relied relying reliable
  unreliable reliably reliability reliableness
  unreliably unreliability unreliableness

resist
  resisted resisting resistible resistive resistless
  unresisted unresisting irresistible resistibly resistibility resistively resistiveness resistivity resistlessly
  irresistibly irresistibility irresistibleness unresistingly

respect
  respected respecting respectful respectable respective disrespect
  unrespected unrespectable respectfully respectfulness respectably respectability respectableness respectively irrespective disrespected disrespecting disrespectful disrespectable
  disrespectfully disrespectfulness irrespectively

tangle
  tangled tangling tangly untangle entangle
  untangled untangling entangled entangling entanglement disentangle
  disentangled disentangling disentanglement unentangled

time
  timed timing timely timeless mistime retime
  untimed untimely timeliness timelessly timelessness mistimed mistiming retimed retiming
  untimeliness

trust
  trusted trusting trusty trustful trustless trustable distrust mistrust entrust
  untrusted untrusting untrusty untrustful untrustable trustingly trustingness trustily trustiness trustfully trustfulness trustability distrusted distrusting distrustful mistrusted mistrusting mistrustful entrusted entrusting entrustment
  distrustfully distrustfulness mistrustfully mistrustfulness mistrustingly

truth
  truthful truthless untruth
  untruthful truthfully truthfulness
  untruthfully untruthfulness

use
  used using usable useful useless reuse misuse disuse
  unused unusable usably usability usableness usefully usefulness uselessly uselessness reused reusing reusable misused misusing disused
  reusability unusably unusability

will
  willed willing willful
  unwilled unwilling willingly willingness willfully willfulness
  unwillingly unwillingness

worth
  worthy worthless
  unworthy worthily worthiness worthlessly worthlessness
  unworthily unworthiness
