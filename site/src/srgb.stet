// sRGB's curve, which says how much light each of a channel's 256 values stands for. It's kept in
// whole numbers to twenty digits, so that claims about contrast are exact.

// The light of a channel at 255. The factor 16,473 makes the curve's straight part come out whole.
pub const full_light: i128 = 164_730_000_000_000_000_000

pub type Light = i128 where 0 <= it <= full_light

spec fn fifth_power(n: Int) -> Int { n * n * n * n * n }
spec fn twelfth_power(n: Int) -> Int { fifth_power(n) * fifth_power(n) * n * n }

// WCAG gives the light of c = value / 255 as c / 12.92 up to 0.04045, and beyond that as
// ((c + 0.055) / 1.055) ^ 2.4, which is ((40 * value + 561) / 10761) ^ (12 / 5).
spec fn is_on_curve(value: Int, light: Int) -> Bool {
  if value <= 10 { return light * 255 * 1292 == value * 100 * full_light }
  exact = twelfth_power(40 * value + 561) * fifth_power(full_light)
  divisor = twelfth_power(10761)
  fifth_power(light) * divisor <= exact < fifth_power(light + 1) * divisor
}

// Each entry of the table is the whole part of WCAG's value.
claim every value in 0..256 { is_on_curve(value, lights[value]) }

pub const lights: [Light; 256] = [
  0, 50000000000000000, 100000000000000000, 150000000000000000,
  200000000000000000, 250000000000000000, 300000000000000000, 350000000000000000,
  400000000000000000, 450000000000000000, 500000000000000000, 551274836387108379,
  605631051490333958, 662991634456896205, 723402246822597538, 786907546874677664,
  853551246376202185, 923376162254914194, 996424263855242273, 1072736716264087292,
  1152353920148226964, 1235315548480646990, 1321660580482469959, 1411427333064556113,
  1504653490016830100, 1601376129162779977, 1701631747670445336, 1805456285688807927,
  1912885148459209590, 2023953227034750779, 2138694917726159607, 2257144140380029511,
  2379334355584324263, 2505298580886409977, 2635069406100401031, 2768679007773137536,
  2906159162871508992, 3047541261747986081, 3192856320436021577, 3342134992322348362,
  3495407579239065641, 3652704042014702405, 3814054010520126932, 3979486793242187207,
  4149031386415280064, 4322716482738622428, 4500570479704806530, 4682621487563236451,
  4868897336940243138, 5059425586136039311, 5254233528117187022, 5453348197221893622,
  5656796375594213150, 5864604599362097603, 6076799164573205698, 6293406132901426123,
  6514451337136199660, 6739960386465922430, 6969958671565974281, 7204471369501236105,
  7443523448452332321, 7687139672274255154, 7935344604895491401, 8188162614565276360,
  8445617877956139865, 8707734384128483102, 8974535938363528942, 9246046165870620668,
  9522288515374501702, 9803286262587890259, 10089062513574365875, 10379640208006307713,
  10675042122322365936, 10975290872788705780, 11280408918468038013, 11590418564100237957,
  11905341962898157225, 12225201119262046675, 12550017891415834923, 12879813993968343365,
  13214611000402365059, 13554430345494390567, 13899293327667628047, 14249221111280837160,
  14604234728855375985, 14964355083242746741, 15329602949734819142, 15699998978118809290,
  16075563694678996736, 16456317504147072300, 16842280691602924149, 17233473424327589165,
  17629915753610020450, 18031627616509249723, 18438628837573455055, 18850939130517379612,
  19268578099859485716, 19691565242520170249, 20119919949382312145, 20553661506815370196,
  20992809098164199497, 21437381805203707435, 21887398609560425020, 22342878394102026417,
  22803839944295788734, 23270301949536945177, 23742283004447847643, 24219801610148819518,
  24702876175501545737, 25191525018325815086, 25685766366590399030, 26185618359578822139,
  26691099049030751211, 27202226400259703506, 27719018293247749018, 28241492523717857305,
  28769666804184516071, 29303558764983226408, 29843185955279458239, 30388565844057629042,
  30939715821090649406, 31496653197890560157, 32059395208640767874, 32627959011110368346,
  33202361687551031026, 33782620245576901666, 34368751619027965149, 34960772668817295895,
  35558700183762609246, 36162550881402513741, 36772341408797851311, 37388088343318499951,
  38009808193416001528, 38637517399382365880, 39271232334095391333, 39910969303750831131,
  40556744548581725068, 41208574243565205769, 41866474499117079583, 42530461361774472968,
  43200550814866826414, 43876758779175509532, 44559101113582322762, 45247593615707143275,
  45942252022534965102, 46643092011032576172, 47350129198755107921, 48063379144442686305,
  48782857348607406508, 49508579254110847272, 50240560246732334676, 50978815655728159280,
  51723360754381944813, 52474210760546361129, 53231380837176368747, 53994886092854177212,
  54764741582306094493, 55540962306911439821, 56323563215203687740, 57112559203364006608,
  57907965115707350440, 58709795745161258784, 59518065833737515204, 60332790072996811024,
  61153983104506557149, 61981659520291983068, 62815833863280658575, 63656520627740570236,
  64503734259711881294, 65357489157432500427, 66217799671757581588, 67084680106573074137,
  67958144719203439445, 68838207720813647314, 69724883276805562720, 70618185507208830701,
  71518128487066364565, 72424726246814540029, 73337992772658195452, 74257942006940535866,
  75184587848508036225, 76117944153070436986, 77058024733555922945, 78004843360461574106,
  78958413762199175287, 79918749625436469136, 80885864595433935274, 81859772276377176368,
  82840486231704990089, 83828019984433204091, 84822387017474349414, 85823600773953245984,
  86831674657518572249, 87846622032650489359, 88868456224964388729, 89897190521510830307,
  90932838171071737378, 91975412384452912275, 93024926334772935986, 94081393157748513249,
  95144825951976323414, 96215237779211436031, 97292641664642348871, 98377050597162704865,
  99468477529639743200, 100566935379179538703, 101672437027389082460, 102784995320635255514,
  103904623070300746418, 105031333053036962353, 106165138011013982492, 107306050652167601287,
  108454083650443508388, 109609249646038650943, 110771561245639823090, 111941031022659526562,
  113117671517469145430, 114301495237629477141, 115492514658118661193, 116690742221557545915,
  117896190338432533093, 119108871387315939312, 120328797715083912207, 121555981637131938999,
  122790435437587984013, 124032171369523291134, 125281201655160886479, 126537538486081815880,
  127801194023429151108, 129072180398109798128, 130350509710994140029, 131636194033113546683,
  132929245405855782547, 134229675841158343470, 135537497321699752756, 136852721801088846206,
  138175361204052075273, 139505427426618856968, 140842932336304998592, 142187887772294224884,
  143540305545617834641, 144900197439332513415, 146267575208696328371, 147642450581342930945,
  149024835257453992470, 150414740909929897498, 151812179184558719090, 153217161700183499931,
  154629700048867862695, 156049805796059972685, 157477490480754875344, 158912765615655230875,
  160355642687330467788, 161806133156374376825, 163264248457561166366, 164730000000000000000,
]
