{
  "deps/extra/data_table/data_table.Say.table_search: Search": "शोधा",
  "deps/extra/data_table/data_table.Say.table_filter: Filter by {column}": "{column} नुसार निवडा",
  "deps/extra/data_table/data_table.Say.table_filter_in_use: Filter by {column} ({count, number})": "{column} नुसार निवडा ({count, number})",
  "deps/extra/data_table/data_table.Say.table_yes: Yes": "होय",
  "deps/extra/data_table/data_table.Say.table_no: No": "नाही",
  "deps/extra/data_table/data_table.Say.table_number: {n, number}": "{n, number}",
  "deps/extra/data_table/data_table.Say.table_reset: Reset": "पूर्ववत करा",
  "deps/extra/data_table/data_table.Say.table_columns: Columns": "रकाने",
  "deps/extra/data_table/data_table.Say.table_resize: Resize {column}": "{column} चा आकार बदला",
  "deps/extra/data_table/data_table.Say.table_sort: Sort by": "क्रम",
  "deps/extra/data_table/data_table.Say.table_unsorted: Default order": "मूळ क्रम",
  "deps/extra/data_table/data_table.Say.table_ascending: {column}, ascending": "{column}, चढता क्रम",
  "deps/extra/data_table/data_table.Say.table_descending: {column}, descending": "{column}, उतरता क्रम",
  "deps/extra/data_table/data_table.Say.table_sort_rank: {column}, sort {rank, number}": "{column}, क्रम {rank, number}",
  "deps/extra/data_table/data_table.Say.table_blank: (blank)": "(रिकामे)",
  "deps/extra/data_table/data_table.Say.table_loading: Loading…": "लोड होत आहे…",
  "deps/extra/data_table/data_table.Say.table_no_rows: Nothing here yet": "इथे अजून काही नाही",
  "deps/extra/data_table/data_table.Say.table_no_matches: No results": "काही सापडले नाही",
  "deps/extra/data_table/data_table.Say.table_no_matches_hint: Try other words, or fewer filters.": "दुसरे शब्द वापरून पाहा.",
  "deps/extra/data_table/data_table.Say.table_clear_filters: Clear filters": "सर्व दाखवा",
  "deps/extra/data_table/data_table.Say.table_select_row: Select {row}": "{row} निवडा",
  "deps/extra/data_table/data_table.Say.table_select_page: Select all rows shown": "दिसणाऱ्या सर्व ओळी निवडा",
  "deps/extra/data_table/data_table.Say.table_select_all: Select all {total, number}": "सर्व {total, number} निवडा",
  "deps/extra/data_table/data_table.Say.table_selected: {count, number} of {total, number} selected": "{total, number} पैकी {count, number} निवडल्या",
  "deps/extra/data_table/data_table.Say.table_clear_selection: Clear selection": "निवड रद्द करा",
  "deps/extra/data_table/data_table.Say.table_showing: {first, number}–{last, number} of {total, number}": "{total, number} पैकी {first, number}–{last, number}",
  "deps/extra/data_table/data_table.Say.table_page_size: Rows per page": "एका पानावर ओळी",
  "deps/extra/data_table/pagination.Say.pagination_pages: Pages": "पाने",
  "deps/extra/data_table/pagination.Say.pagination_page: Page {page, number}": "पान {page, number}",
  "deps/extra/data_table/pagination.Say.pagination_number: {page, number}": "{page, number}",
  "deps/extra/data_table/pagination.Say.pagination_previous: Previous page": "मागील पान",
  "deps/extra/data_table/pagination.Say.pagination_next: Next page": "पुढील पान",
  "site/src/words.Say.app_name: How Long a Talk Lasts": "सांगितलेले किती टिकते",
  "site/src/words.Say.about: Collectors count the homes that separate wet and dry waste. Outreach workers note the days they go door to door. Together they show which lanes need another visit.": "ओला आणि सुका कचरा वेगळा करणारी घरे कचरावेचक मोजतात. कार्यकर्ते घरोघरी गेल्याचे दिवस नोंदवतात. यातून कोणत्या गल्लीत पुन्हा जायला हवे ते कळते.",
  "site/src/words.Say.ask_for_invitation: New here? Ask your coordinator for an invitation.": "नवीन आहात? तुमच्या समन्वयकांकडे आमंत्रण मागा.",
  "site/src/words.Say.welcome: Welcome": "नमस्कार",
  "site/src/words.Say.email: Email": "ईमेल",
  "site/src/words.Say.password: Password": "पासवर्ड",
  "site/src/words.Say.sign_in: Sign in": "साइन इन करा",
  "site/src/words.Say.forgot_password: Forgot your password?": "पासवर्ड विसरलात?",
  "site/src/words.Say.tallies: Tallies": "नोंदी",
  "site/src/words.Say.curve: Curve": "आलेख",
  "site/src/words.Say.slipped: Slipped": "घसरण",
  "site/src/words.Say.plan: Plan": "नियोजन",
  "site/src/words.Say.lanes: Lanes": "गल्ल्या",
  "site/src/words.Say.visits: Visits": "भेटी",
  "site/src/words.Say.people: People": "सदस्य",
  "site/src/words.Say.todays_round: Today's round": "आजची फेरी",
  "site/src/words.Say.add_tally: Add a tally": "नोंद करा",
  "site/src/words.Say.empty_round: Add a tally for each lane that you serve. Your lanes will then wait here each day.": "तुम्ही कचरा घेता त्या प्रत्येक गल्लीची नोंद करा. मग तुमच्या गल्ल्या रोज इथे दिसतील.",
  "site/src/words.Say.lanes_done: Lanes done: {done} of {total}": "झालेल्या गल्ल्या: {total} पैकी {done}",
  "site/src/words.Say.not_counted: Not counted yet": "अजून मोजले नाही",
  "site/src/words.Say.visit_coming: Visit coming: please count": "भेट होणार आहे: कृपया मोजा",
  "site/src/words.Say.counts: {separated} of {served} homes ({percent}%)": "{served} पैकी {separated} घरे ({percent}%)",
  "site/src/words.Say.my_tallies: My tallies": "माझ्या नोंदी",
  "site/src/words.Say.only_yours: Only you can change these. Others see each lane's totals, without your name.": "या नोंदी फक्त तुम्हीच बदलू शकता. इतरांना तुमच्या नावाशिवाय फक्त गल्लीची बेरीज दिसते.",
  "site/src/words.Say.no_tallies: You have no tallies yet.": "तुमची अजून एकही नोंद नाही.",
  "site/src/words.Say.search_by_lane: Search by lane": "गल्लीच्या नावाने शोधा",
  "site/src/words.Say.correct: Correct {lane}, {day}": "दुरुस्त करा: {lane}, {day}",
  "site/src/words.Say.lane: Lane": "गल्ली",
  "site/src/words.Say.no_such_lane: No such lane. Ask your coordinator to add it.": "अशी गल्ली नाही. समन्वयकांना ती जोडायला सांगा.",
  "site/src/words.Say.day: Day": "तारीख",
  "site/src/words.Say.new_day: A new day has begun. Check the day before you save.": "नवा दिवस सुरू झाला आहे. जतन करण्यापूर्वी तारीख तपासा.",
  "site/src/words.Say.separated: Separated": "कचरा वेगळा दिला",
  "site/src/words.Say.homes_served: Homes served": "कचरा घेतलेली घरे",
  "site/src/words.Say.homes_separating: Homes separating": "वेगळा देणारी घरे",
  "site/src/words.Say.new_tally: New tally": "नवी नोंद",
  "site/src/words.Say.correct_tally: Correct a tally": "नोंद दुरुस्त करा",
  "site/src/words.Say.save: Save": "जतन करा",
  "site/src/words.Say.saved: Saved: {separated} of {served} homes.": "जतन झाले: {served} पैकी {separated} घरे.",
  "site/src/words.Say.cancel: Cancel": "रद्द करा",
  "site/src/words.Say.delete: Delete": "काढून टाका",
  "site/src/words.Say.confirm_delete: Delete this tally?": "ही नोंद काढून टाकायची?",
  "site/src/words.Say.delete_it: Delete it": "हो, काढून टाका",
  "document: How Long a Talk Lasts": "सांगितलेले किती टिकते",
  "text: This isn't valid.": "हे बरोबर नाही.",
  "text: Enter a whole number.": "पूर्ण संख्या लिहा.",
  "text: Enter a date.": "तारीख लिहा.",
  "text: Choose one of the options.": "यादीतून एक निवडा.",
  "text: Keep mine": "माझे ठेवा",
  "text: Use theirs": "बदललेले घ्या",
  "text: This changed while you were editing.": "तुम्ही दुरुस्ती करत असताना हे बदलले.",
  "text: That wasn't saved, because the server can't be reached. Please try again.": "सर्व्हरशी संपर्क न झाल्याने हे जतन झाले नाही. पुन्हा प्रयत्न करा.",
  "text: That wasn't saved, because this has changed since you opened it. Please check it and try again.": "तुम्ही उघडल्यानंतर हे बदलले, म्हणून जतन झाले नाही. तपासून पुन्हा प्रयत्न करा.",
  "text: Waiting for the server. Please keep this page open.": "सर्व्हरची वाट पाहत आहोत. हे पान उघडे ठेवा.",
  "text: This page couldn't be brought up to date. It will keep trying.": "या पानावर ताजी माहिती आणता आली नाही. प्रयत्न चालू आहे.",
  "text: That didn't get through, and wasn't saved. Please try again.": "हे पोहोचले नाही आणि जतन झाले नाही. पुन्हा प्रयत्न करा.",
  "text: This page is out of date. Please reload it.": "हे पान जुने झाले आहे. ते पुन्हा उघडा.",
  "text: The server isn't answering, so your change may not have been saved. This page will keep checking.": "सर्व्हर उत्तर देत नाही, म्हणून तुमचा बदल कदाचित जतन झाला नसेल. हे पान तपासत राहील.",
  "text: The change that this page was checking on was saved after all.": "तुमचा बदल जतन झाला आहे.",
  "text: The server didn't answer. Please try again.": "सर्व्हरने उत्तर दिले नाही. पुन्हा प्रयत्न करा.",
  "text: Dismiss": "बंद करा",
  "text: This is required.": "हे भरणे आवश्यक आहे.",
  "text: This changed to “{text}” while you were editing.": "तुम्ही दुरुस्ती करत असताना हे बदलून “{text}” झाले.",
  "text: Please sign in.": "कृपया साइन इन करा.",
  "text: Something went wrong.": "काहीतरी चुकले.",
  "text: The server can't be reached. Please try again.": "सर्व्हरशी संपर्क होत नाही. पुन्हा प्रयत्न करा.",
  "text: This may or may not have been saved. Please check.": "हे जतन झाले की नाही ते नक्की नाही. कृपया तपासा.",
  "text: Enter from 0 up to the homes that you served.": "० पासून कचरा घेतलेल्या घरांच्या संख्येपर्यंतचा आकडा लिहा.",
  "text: Enter from 5 to 2,000 homes. Fewer could point to a household.": "५ ते २,००० घरे लिहा. यापेक्षा कमी असल्यास एखादे घर ओळखता येईल.",
  "text: Cancel": "रद्द करा",
  "text: OK": "ठीक आहे",
  "text: Choose a lane.": "गल्ली निवडा.",
  "text: That account has been disabled.": "ते खाते बंद केले आहे.",
  "text: That day hasn't come yet.": "तो दिवस अजून आलेला नाही.",
  "text: That didn't go through, because this has changed since you saw it. Please check it and try again.": "तुम्ही पाहिल्यानंतर हे बदलले, म्हणून हे झाले नाही. तपासून पुन्हा प्रयत्न करा.",
  "text: That lane has been closed.": "ती गल्ली बंद केली आहे.",
  "text: That's more homes than you served.": "हा आकडा कचरा घेतलेल्या घरांपेक्षा जास्त आहे.",
  "text: That's over a year ago. Check the date.": "याला वर्षापेक्षा जास्त काळ झाला. तारीख तपासा.",
  "text: There have been too many attempts. Try again later.": "खूप वेळा प्रयत्न झाले. थोड्या वेळाने पुन्हा करा.",
  "text: Those details don't match an account.": "ईमेल किंवा पासवर्ड जुळत नाही.",
  "text: You already have a tally for that lane and day. Correct that one instead.": "त्या गल्लीची त्या दिवसाची तुमची नोंद आधीच आहे. तीच दुरुस्त करा.",
  "text: You have no tally for that lane and day. It may have been moved or deleted.": "त्या गल्लीची त्या दिवसाची तुमची नोंद नाही. ती हलवली किंवा काढली असेल."
}
