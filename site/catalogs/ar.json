{
  "deps/extra/data_table/data_table.Say.table_ascending: {column}, ascending": "{column}، تصاعديًا",
  "deps/extra/data_table/data_table.Say.table_blank: (blank)": "(فارغ)",
  "deps/extra/data_table/data_table.Say.table_clear_filters: Clear filters": "إلغاء التصفية",
  "deps/extra/data_table/data_table.Say.table_clear_selection: Clear selection": "إلغاء التحديد",
  "deps/extra/data_table/data_table.Say.table_columns: Columns": "الأعمدة",
  "deps/extra/data_table/data_table.Say.table_descending: {column}, descending": "{column}، تنازليًا",
  "deps/extra/data_table/data_table.Say.table_filter: Filter by {column}": "تصفية حسب {column}",
  "deps/extra/data_table/data_table.Say.table_filter_in_use: Filter by {column} ({count, number})": "تصفية حسب {column} ({count, number})",
  "deps/extra/data_table/data_table.Say.table_loading: Loading…": "جارٍ التحميل…",
  "deps/extra/data_table/data_table.Say.table_no: No": "لا",
  "deps/extra/data_table/data_table.Say.table_no_matches: No results": "لا توجد نتائج",
  "deps/extra/data_table/data_table.Say.table_no_matches_hint: Try other words, or fewer filters.": "جرّب كلمات أخرى أو تصفية أقل.",
  "deps/extra/data_table/data_table.Say.table_no_rows: Nothing here yet": "لا شيء هنا بعد",
  "deps/extra/data_table/data_table.Say.table_number: {n, number}": "{n, number}",
  "deps/extra/data_table/data_table.Say.table_page_size: Rows per page": "عدد الصفوف",
  "deps/extra/data_table/data_table.Say.table_reset: Reset": "إعادة الضبط",
  "deps/extra/data_table/data_table.Say.table_resize: Resize {column}": "تغيير عرض {column}",
  "deps/extra/data_table/data_table.Say.table_search: Search": "بحث",
  "deps/extra/data_table/data_table.Say.table_select_all: Select all {total, number}": "تحديد الكل ({total, number})",
  "deps/extra/data_table/data_table.Say.table_select_page: Select all rows shown": "تحديد كل الصفوف المعروضة",
  "deps/extra/data_table/data_table.Say.table_select_row: Select {row}": "تحديد {row}",
  "deps/extra/data_table/data_table.Say.table_selected: {count, number} of {total, number} selected": "المحدد {count, number} من {total, number}",
  "deps/extra/data_table/data_table.Say.table_showing: {first, number}–{last, number} of {total, number}": "{first, number}–{last, number} من {total, number}",
  "deps/extra/data_table/data_table.Say.table_sort: Sort by": "الترتيب حسب",
  "deps/extra/data_table/data_table.Say.table_sort_rank: {column}, sort {rank, number}": "{column}، الترتيب {rank, number}",
  "deps/extra/data_table/data_table.Say.table_unsorted: Default order": "الترتيب المعتاد",
  "deps/extra/data_table/data_table.Say.table_yes: Yes": "نعم",
  "deps/extra/data_table/pagination.Say.pagination_next: Next page": "الصفحة التالية",
  "deps/extra/data_table/pagination.Say.pagination_number: {page, number}": "{page, number}",
  "deps/extra/data_table/pagination.Say.pagination_page: Page {page, number}": "صفحة {page, number}",
  "deps/extra/data_table/pagination.Say.pagination_pages: Pages": "الصفحات",
  "deps/extra/data_table/pagination.Say.pagination_previous: Previous page": "الصفحة السابقة",
  "document: Weight Book": "دفتر الميزان",
  "site/src/chain.Say.accepted: The mediator accepted this: {reason}": "قبل الوسيط هذا الفاقد: {reason}",
  "site/src/chain.Say.deducted: The mediator deducted {amount}: {reason}": "خصم الوسيط {amount}: {reason}",
  "site/src/chain.Say.deducting: The mediator set a deduction of {amount}: {reason}": "حدد الوسيط خصمًا قدره {amount}: {reason}",
  "site/src/chain.Say.normal: Normal loss is {range}": "الفاقد المعتاد {range}",
  "site/src/chain.Say.remaining: Payouts have taken {taken} so far, and {rest} remains to be deducted.": "خُصم من الدفعات حتى الآن {taken}، والباقي من الخصم {rest}.",
  "site/src/chain.Say.ruled: The mediator set the weight that counts: {reason}": "حدد الوسيط الوزن المعتمد: {reason}",
  "site/src/chain.Say.whole_share: The mediator deducted {share}, the whole share, in place of {amount}: {reason}": "خصم الوسيط {share}، وهو النصيب كله، بدلًا من {amount}: {reason}",
  "site/src/families_screen.Say.rename: Rename {family}": "تغيير اسم {family}",
  "site/src/figures.Say.gained: Gained {weight} ({part})": "زاد {weight} ({part})",
  "site/src/figures.Say.kilos: {number} kg": "{number} كجم",
  "site/src/figures.Say.lost: Lost {weight} ({part})": "نقص {weight} ({part})",
  "site/src/figures.Say.lot: Lot {number}": "شحنة {number, number}",
  "site/src/figures.Say.payout: Payout {number}": "الدفعة {number, number}",
  "site/src/figures.Say.percent: {number}%": "{number}٪",
  "site/src/figures.Say.pounds: EGP {number}": "{number} جنيه",
  "site/src/figures.Say.range: {least} to {most}": "من {least} إلى {most}",
  "site/src/figures.Say.sale: Sale {number}": "بيعة {number, number}",
  "site/src/history_list.Say.accepted: {stage}: accepted the loss. {reason}": "{stage}: قُبل الفاقد. {reason}",
  "site/src/history_list.Say.canceled: Canceled the lot. {reason}": "أُلغيت الشحنة. {reason}",
  "site/src/history_list.Say.corrected: Corrected sale {number}: {weight} to {buyer} for {price}": "صُحّحت البيعة {number, number}: {weight} إلى {buyer} بسعر {price}",
  "site/src/history_list.Say.deducted: {stage}: set a deduction of {amount}. {reason}": "{stage}: حُدّد خصم قدره {amount}. {reason}",
  "site/src/history_list.Say.reassigned: {stage}: moved from {was} to {now}": "{stage}: نُقل من {was} إلى {now}",
  "site/src/history_list.Say.received: {stage}: received the share": "{stage}: تم استلام النصيب",
  "site/src/history_list.Say.received_of: {stage}: received the share of payout {number}": "{stage}: تم استلام النصيب من الدفعة {number, number}",
  "site/src/history_list.Say.released: Released payout {number}, of {price}": "تم اعتماد صرف الدفعة {number, number}، وقدرها {price}",
  "site/src/history_list.Say.ruled: {checkpoint}: {weight} counts. {reason}": "{checkpoint}: الوزن المعتمد {weight}. {reason}",
  "site/src/history_list.Say.sale: Sale {number}: sold {weight} to {buyer} for {price}": "بيعة {number, number}: بيع {weight} إلى {buyer} بسعر {price}",
  "site/src/history_list.Say.sealed: {checkpoint}: weighed, and hidden for now": "{checkpoint}: سُجّل الوزن، وهو مخفي الآن",
  "site/src/history_list.Say.sold: Sold to {buyer} for {price}": "بيعت إلى {buyer} بسعر {price}",
  "site/src/history_list.Say.weighed: {checkpoint}: weighed {weight}": "{checkpoint}: الوزن {weight}",
  "site/src/history_list.Say.withdrawn: Withdrew sale {number}. {reason}": "سُحبت البيعة {number, number}. {reason}",
  "site/src/history_list.Say.written_off: Wrote off the last {weight}. {reason}": "شُطب المتبقي، ووزنه {weight}. {reason}",
  "site/src/losses_screen.Say.finished: {count, plural, one {# finished lot} other {# finished lots together}}": "{count, plural, zero {لا شحنات مكتملة} one {شحنة مكتملة واحدة} two {مجموع شحنتين مكتملتين} few {مجموع # شحنات مكتملة} many {مجموع # شحنة مكتملة} other {مجموع # شحنة مكتملة}}",
  "site/src/lot_menu.Say.replace: Replace {family}": "استبدال {family}",
  "site/src/parts.Say.account_number: #{number}": "رقم {number, number}",
  "site/src/payout_cards.Say.receipt: Has your family received {amount}?": "هل استلمت عائلتك {amount}؟",
  "site/src/payout_cards.Say.release: Pay out {price}?": "هل تعتمد صرف {price}؟",
  "site/src/payout_cards.Say.share: Your family's share of payout {number} is {amount}": "نصيب عائلتك من الدفعة {number, number} هو {amount}",
  "site/src/people_forms.Say.warning: Whoever signs in as {email} will see this family's lots, and record weights in its name.": "من يدخل بحساب {email} سيرى شحنات هذه العائلة ويسجّل الأوزان باسمها.",
  "site/src/people_screen.Say.change: Change {email}": "تعديل {email}",
  "site/src/people_screen.Say.give_role: Change role to {role}": "تغيير الدور إلى {role}",
  "site/src/questions.Say.dispute: {weights}. That's more than {tolerance} apart.": "{weights}. الفرق أكبر من {tolerance}.",
  "site/src/questions.Say.unusual: {loss}, where a loss of {range} is normal.": "{loss}، والفاقد المعتاد {range}.",
  "site/src/questions.Say.weighed: {family} weighed {weight}": "وزن {family} هو {weight}",
  "site/src/sale_forms.Say.closing: This closes the lot, so the {weight} that's left can never be sold.": "ستُغلق الشحنة بذلك، ولن يمكن أبدًا بيع المتبقي منها، ووزنه {weight}.",
  "site/src/sale_forms.Say.correct: Correct sale {number}": "تصحيح البيعة {number, number}",
  "site/src/sale_forms.Say.dropping: The {amount} that remains to be deducted from {family} is dropped.": "يسقط الباقي من الخصم، وقدره {amount}، عن {family}.",
  "site/src/sale_forms.Say.recorded: Recorded a sale of {weight}": "تم تسجيل بيع {weight}",
  "site/src/sale_forms.Say.withdraw: Withdraw sale {number}": "سحب البيعة {number, number}",
  "site/src/sale_forms.Say.withdraw_this: Withdraw": "سحب",
  "site/src/sale_table.Say.paid: In payout {number}": "صُرفت في الدفعة {number, number}",
  "site/src/sale_table.Say.withdrawn: Withdrawn: {reason}": "سُحبت: {reason}",
  "site/src/sale_table.Say.written_off: The mediator wrote off the rest: {reason}": "شطب الوسيط المتبقي: {reason}",
  "site/src/share_list.Say.covered: {count, plural, one {Sale} other {Sales}} {numbers}": "{count, plural, zero {البيعات} one {البيعة} two {البيعتان} few {البيعات} many {البيعات} other {البيعات}} {numbers}",
  "site/src/share_list.Say.less: {portion}, less {amount}": "{portion}، ناقص {amount}",
  "site/src/share_list.Say.plus: {portion}, plus {amount}": "{portion}، زائد {amount}",
  "site/src/terms_screen.Say.set_by: Set by {name} on {day}": "بقرار من {name} في {day}",
  "site/src/terms_screen.Say.tolerance: At a handover, the two weights agree if they are within {part} of each other. The one halfway between them then counts.": "عند التسليم يتفق الوزنان إذا لم يزد الفرق بينهما على {part}، ويُعتمد متوسطهما.",
  "site/src/terms_screen.Say.total: The shares add up to {part}.": "مجموع الأنصبة {part}.",
  "site/src/today_screen.Say.greeting: Welcome, {name}": "أهلًا يا {name}",
  "site/src/today_screen.Say.waiting: {count, plural, one {# person is} other {# people are}} waiting to be placed in a family": "{count, plural, zero {لا أحد} one {شخص واحد} two {شخصان} few {# أشخاص} many {# شخصًا} other {# شخص}} في انتظار الضم إلى عائلة",
  "site/src/unsaved_weights.Say.unsaved: Your {weight} wasn't saved, because the book changed while you were entering it.": "لم يُحفظ الوزن الذي كتبته ({weight})، لأن الدفتر تغيّر أثناء إدخاله.",
  "site/src/weighing_cards.Say.correct: Correct your weight: {checkpoint}": "تصحيح وزنك: {checkpoint}",
  "site/src/weight_question.Say.gain: {stage} would gain {weight} ({part}), where a loss of {range} is normal.": "سيزيد الوزن في {stage} بمقدار {weight} ({part})، والفاقد المعتاد {range}.",
  "site/src/weight_question.Say.loss: {stage} would lose {weight} ({part}), where a loss of {range} is normal.": "سينقص الوزن في {stage} بمقدار {weight} ({part})، والفاقد المعتاد {range}.",
  "site/src/weight_question.Say.question: Record {weight}?": "هل تسجّل {weight}؟",
  "site/src/weight_saving.Say.recorded: Recorded {weight}": "تم تسجيل {weight}",
  "text: (what you haven't saved will be lost)": "(سيضيع ما لم تحفظه)",
  "text: 30 days": "شهر",
  "text: 90 days": "ثلاثة أشهر",
  "text: A change made by the previous account may or may not have been saved.": "لا نعرف هل حُفظ تعديل أجراه الحساب السابق.",
  "text: A change wasn't kept, because its item has been closed, replaced or removed.": "لم يُحفظ تعديل لأن ما يخصه أُغلق أو استُبدل أو حُذف.",
  "text: A family's trade can't be changed later.": "لا يمكن تغيير صنعة العائلة لاحقًا.",
  "text: A lot can't have more than 100 sales.": "لا يمكن أن تزيد مبيعات الشحنة على 100 بيعة.",
  "text: A lot keeps the terms that it was opened under.": "تبقى كل شحنة على الاتفاق الذي فُتحت به.",
  "text: A lot's sales can't come to more than EGP 100,000,000.": "لا يمكن أن يزيد مجموع مبيعات الشحنة على 100,000,000 جنيه.",
  "text: A mediator can't also be in a family.": "لا يجوز أن يكون الوسيط فردًا في إحدى العائلات.",
  "text: A mediator entered this sale, so only a mediator can correct it.": "أدخل الوسيط هذه البيعة، فلا يصحّحها إلا الوسيط.",
  "text: A mediator has to place you in a family first.": "يجب أن يضمك الوسيط إلى عائلة أولًا.",
  "text: A normal loss ends inside its bracket.": "الفاقد المعتاد ينتهي داخل هذا القوس.",
  "text: A password has to be 1 to 4,096 bytes.": "يجب أن يكون طول كلمة السر من 1 إلى 4096 بايت.",
  "text: A service that this site needs isn't available. Please try again.": "إحدى الخدمات التي يحتاجها الموقع غير متاحة. حاول مرة أخرى.",
  "text: A year": "سنة",
  "text: Actions": "إجراءات",
  "text: Add": "إضافة",
  "text: Add a family": "إضافة عائلة",
  "text: Add a family for each of the three trades": "أضف عائلة لكل صنعة من الثلاث",
  "text: Add a note": "إضافة ملاحظة",
  "text: Admin": "مدير",
  "text: All the pellets have been sold.": "بيع الخرز كله.",
  "text: Amount": "المبلغ",
  "text: An admin can demote or disable any other admin, including you.": "يستطيع المدير خفض دور أي مدير آخر أو إيقافه، بمن فيهم أنت.",
  "text: Another family has that name.": "هذا الاسم لعائلة أخرى.",
  "text: Awaiting payout": "في انتظار الصرف",
  "text: Back": "رجوع",
  "text: Back to the book": "العودة إلى الدفتر",
  "text: Before sorting": "قبل الفرز",
  "text: Both families have to weigh the earlier handover first.": "يجب أن تسجّل العائلتان وزن التسليم السابق أولًا.",
  "text: Buyer": "المشتري",
  "text: By family": "حسب العائلة",
  "text: Cancel": "تراجع",
  "text: Cancel this lot": "إلغاء هذه الشحنة",
  "text: Canceled": "ملغاة",
  "text: Change": "تعديل",
  "text: Change password": "تغيير كلمة السر",
  "text: Check the price and the shares, and then make them final.": "راجع السعر والأنصبة ثم اعتمدها.",
  "text: Choose a family": "اختر عائلة",
  "text: Choose a family that does that work.": "اختر عائلة تعمل في هذه الصنعة.",
  "text: Choose a password": "اختر كلمة سر",
  "text: Choose one of the families.": "اختر إحدى العائلات.",
  "text: Choose one of the options.": "اختر من القائمة.",
  "text: Choose their family": "اختيار العائلة",
  "text: Clear bottles from Zamalek": "زجاجات شفافة من الزمالك",
  "text: Code": "الرمز",
  "text: Confirm your share": "أكّد استلام نصيبك",
  "text: Continue as a visitor": "المتابعة كزائر",
  "text: Correct": "تصحيح",
  "text: Create an account": "إنشاء حساب",
  "text: Current password": "كلمة السر الحالية",
  "text: Deduct from their share (EGP)": "الخصم من نصيبهم (جنيه)",
  "text: Description": "الوصف",
  "text: Disable": "إيقاف",
  "text: Disabled": "موقوف",
  "text: Dismiss": "إغلاق",
  "text: Done": "تم",
  "text: Each dot is a recent lot, and a red diamond was unusual. The shaded part is normal today.": "كل نقطة شحنة حديثة، والعلامة الحمراء فاقد غير معتاد. الجزء المظلل هو المعتاد حاليًا.",
  "text: Earlier terms": "الاتفاقات السابقة",
  "text: Email": "البريد الإلكتروني",
  "text: Enable": "تفعيل",
  "text: Enter a few words, up to 60 characters.": "اكتب كلمات لا تزيد على 60 حرفًا.",
  "text: Enter a name of up to 100 characters.": "اكتب اسمًا لا يزيد على 100 حرف.",
  "text: Enter a name of up to 40 characters.": "اكتب اسمًا لا يزيد على 40 حرفًا.",
  "text: Enter a percentage from 0 to 100.": "اكتب نسبة من 0 إلى 100.",
  "text: Enter a plain number such as 1.5, with at most 1 decimal place.": "اكتب رقمًا مثل 1.5، بخانة عشرية واحدة على الأكثر.",
  "text: Enter a plain number such as {example}, with at most {count} decimal places.": "اكتب رقمًا مثل {example}، لا تزيد خاناته العشرية على {count}.",
  "text: Enter a price from 0.01 to 100,000,000.": "اكتب سعرًا من قرش إلى 100 مليون جنيه.",
  "text: Enter a weight from 0.1 to 100,000 kg.": "اكتب وزنًا من 0.1 إلى 100 ألف كجم.",
  "text: Enter an amount from 0 to 100,000,000.": "اكتب مبلغًا من صفر إلى 100 مليون.",
  "text: Every family's shares": "أنصبة كل العائلات",
  "text: Every sale has already been paid out.": "صُرف ثمن كل البيعات بالفعل.",
  "text: Explain a loss, or question a figure": "اشرح سبب فاقد، أو اسأل عن رقم",
  "text: Families": "العائلات",
  "text: Family": "العائلة",
  "text: Family member": "فرد من عائلة",
  "text: Family or role": "العائلة أو الدور",
  "text: Family's name": "اسم العائلة",
  "text: Finished pellets": "الخرز الجاهز",
  "text: Forgot your password?": "نسيت كلمة السر؟",
  "text: From": "من",
  "text: From hand to hand": "من يد إلى يد",
  "text: From the sorters to the washers to the pellet makers: two weights at every handover, and a fair share of every sale.": "من الفرز إلى الغسيل إلى التخريز: وزنان عند كل تسليم، ونصيب عادل من كل بيعة.",
  "text: Get a new link": "اطلب رابطًا جديدًا",
  "text: Go back": "ارجع",
  "text: Handover to the pellet makers": "التسليم للتخريز",
  "text: Handover to the washers": "التسليم للغسيل",
  "text: Have any pellets sold?": "هل بيع شيء من الخرز؟",
  "text: History and notes": "السجل والملاحظات",
  "text: How far two scales may differ (%)": "الفرق المسموح بين الميزانين (٪)",
  "text: If that address has an account, a link is on its way. We send at most one every ten minutes. If your invitation has expired, ask to be invited again.": "إن كان لهذا البريد حساب فالرابط في الطريق. نرسل رابطًا واحدًا كل عشر دقائق على الأكثر. إن انتهت دعوتك فاطلب دعوة جديدة.",
  "text: Invite": "إرسال الدعوة",
  "text: Invite someone": "دعوة شخص",
  "text: Invited": "مدعو",
  "text: It stays in the book, but can never be paid out.": "ستبقى في الدفتر، ولن يمكن صرف ثمنها أبدًا.",
  "text: It stays in the book, but counts toward nothing.": "ستبقى في الدفتر، لكنها لن تُحسب في أي شيء.",
  "text: It will keep trying.": "ستستمر المحاولة.",
  "text: Join": "انضمام",
  "text: Keep it": "إبقاء الشحنة",
  "text: Keep mine": "إبقاء ما كتبتُه",
  "text: Least normal loss (%)": "أقل فاقد معتاد (٪)",
  "text: Leave it at 0 to accept the loss. A deduction goes to the other two families in halves, and is never more than the share.": "اتركه صفرًا لقبول الفاقد. يُقسم الخصم مناصفة بين العائلتين الأخريين، ولا يزيد على النصيب.",
  "text: Left": "المتبقي",
  "text: Losses": "الفاقد",
  "text: Lot": "الشحنة",
  "text: Lots": "الشحنات",
  "text: Lots appear here once a sorting family opens one.": "تظهر الشحنات هنا عندما تفتح إحدى عائلات الفرز شحنة.",
  "text: Mediator": "وسيط",
  "text: Money": "الفلوس",
  "text: More": "المزيد",
  "text: Most normal loss (%)": "أكبر فاقد معتاد (٪)",
  "text: Name": "الاسم",
  "text: Needs the mediator": "تحتاج الوسيط",
  "text: New password": "كلمة السر الجديدة",
  "text: No family": "بلا عائلة",
  "text: No family does this yet.": "لا توجد عائلة لهذه الصنعة بعد.",
  "text: No family yet": "بلا عائلة بعد",
  "text: No lot from this period has become pellets yet.": "لم يكتمل تخريز أي شحنة من هذه المدة بعد.",
  "text: No other lots are under way.": "لا توجد شحنات أخرى جارية.",
  "text: No payout until the mediator settles this": "لا صرف قبل تسوية الوسيط",
  "text: Nobody yet": "لا أحد بعد",
  "text: Normal": "معتاد",
  "text: Normal loss": "الفاقد المعتاد",
  "text: Not received yet": "لم يُستلم بعد",
  "text: Not weighed yet": "لم يُسجّل بعد",
  "text: Note": "ملاحظة",
  "text: Nothing has been sold yet.": "لم يُبع شيء بعد.",
  "text: Nothing is left to settle": "لا شيء يحتاج إلى تسوية",
  "text: Nothing is owed.": "لا توجد مستحقات.",
  "text: Nothing needs you right now.": "لا شيء ينتظرك الآن.",
  "text: Notifications": "الإشعارات",
  "text: OK": "حسنًا",
  "text: Only a mediator can do that.": "هذا للوسيط وحده.",
  "text: Only a sale that's awaiting its payout can be changed.": "لا يمكن تغيير بيعة إلا وهي في انتظار الصرف.",
  "text: Only a sorting family can open a lot.": "لا تفتح الشحنات إلا عائلات الفرز.",
  "text: Only that family can record its own weight.": "لا يسجّل وزن تلك العائلة أحد غيرها.",
  "text: Only that family can say that its share came.": "لا يؤكد استلام نصيب تلك العائلة أحد غيرها.",
  "text: Only the pellet makers or a mediator can record the sale.": "لا يسجّل البيع إلا عائلة التخريز أو الوسيط.",
  "text: Open a lot": "شحنة جديدة",
  "text: Open the lot": "افتح الشحنة",
  "text: Owed": "مستحق",
  "text: Paid out": "تم الصرف",
  "text: Part of it may have been done, so please check.": "ربما نُفّذ جزء منه، فتحقق من ذلك.",
  "text: Part of this form may not have loaded. Continue anyway?": "ربما لم يكتمل تحميل النموذج. هل تتابع؟",
  "text: Partly sold": "بيع جزء منها",
  "text: Password": "كلمة السر",
  "text: Payout": "الدفعة",
  "text: Pellet making": "التخريز",
  "text: Pellets": "الخرز",
  "text: People": "الأفراد",
  "text: Per kilogram": "سعر الكيلو",
  "text: Period": "المدة",
  "text: Plastic": "نوع البلاستيك",
  "text: Please sign in.": "سجّل الدخول من فضلك.",
  "text: Price": "السعر",
  "text: Price for that weight (EGP)": "سعر هذا الوزن كله (جنيه)",
  "text: Ready to pay out": "جاهزة للصرف",
  "text: Ready to sell": "جاهزة للبيع",
  "text: Reason": "السبب",
  "text: Received": "تم استلامه",
  "text: Record it anyway": "سجّله على أي حال",
  "text: Record the sale": "سجّل البيع",
  "text: Record the weight": "سجّل الوزن",
  "text: Record your weight": "سجّل وزنك",
  "text: Release the payout": "اعتمد الصرف",
  "text: Released the payout": "تم اعتماد الصرف",
  "text: Reload": "إعادة التحميل",
  "text: Sale": "البيعة",
  "text: Sale price": "سعر البيع",
  "text: Sales": "المبيعات",
  "text: Save": "حفظ",
  "text: Save the decision": "حفظ القرار",
  "text: Send a link": "أرسل رابطًا",
  "text: Set password": "حفظ كلمة السر",
  "text: Set the normal losses and the shares": "حدد الفاقد المعتاد والأنصبة",
  "text: Set the terms": "تحديد الاتفاق",
  "text: Settle": "تسوية",
  "text: Settle it": "ابدأ التسوية",
  "text: Settled": "تمت التسوية",
  "text: Share of the sale": "النصيب من البيع",
  "text: Share of the sale (%)": "النصيب من البيع (٪)",
  "text: Shares": "الأنصبة",
  "text: Sign in": "تسجيل الدخول",
  "text: Sign in again": "سجّل الدخول من جديد",
  "text: Sign in again first.": "سجّل الدخول من جديد أولًا.",
  "text: Sign in with it": "ادخل بها",
  "text: Sign out": "تسجيل الخروج",
  "text: Signing out. Please keep this page open while your changes are sent.": "جارٍ الخروج. اترك الصفحة مفتوحة حتى تُرسل تعديلاتك.",
  "text: Sold": "المبيع",
  "text: Some changes haven't been saved. Sign out anyway?": "لم تُحفظ بعض التعديلات. هل تخرج رغم ذلك؟",
  "text: Some of what you typed was missed while the form was busy. Please check the form before you send it.": "ضاع بعض ما كتبته أثناء انشغال النموذج. راجعه قبل الإرسال.",
  "text: Something wasn't saved, because you were being signed in or out. Please try again.": "لم يُحفظ أحد التعديلات أثناء الدخول أو الخروج. حاول مرة أخرى.",
  "text: Something went wrong.": "حدث خطأ.",
  "text: Sorting": "الفرز",
  "text: Status": "الحالة",
  "text: Still to be handed over": "مبالغ لم تُسلّم بعد",
  "text: Terms": "الاتفاق",
  "text: That account has been disabled.": "هذا الحساب موقوف.",
  "text: That account may be in use, so it can't be withdrawn.": "ربما يكون هذا الحساب مستخدمًا، فلا يمكن سحب دعوته.",
  "text: That account needs a code to sign in, and this page can't take one.": "يحتاج هذا الحساب إلى رمز للدخول، وهذه الصفحة لا تستقبله.",
  "text: That changed just as you pressed it, so nothing was done. Please check it and press again.": "تغيّر هذا لحظة ضغطك، فلم يُنفّذ شيء. راجعه واضغط مرة أخرى.",
  "text: That code is wrong or has expired.": "الرمز خاطئ أو انتهت صلاحيته.",
  "text: That could be two numbers. Write {whole} or {decimal}.": "هذا يحتمل رقمين. اكتب {whole} أو {decimal}.",
  "text: That didn't get through, and wasn't saved. Please try again.": "لم يصل الطلب ولم يُحفظ. حاول مرة أخرى.",
  "text: That didn't go through, because this has changed since you saw it. Please check it and try again.": "لم يُنفّذ لأن البيانات تغيّرت منذ رأيتها. راجعها وحاول مرة أخرى.",
  "text: That email address already has an account. If it's yours, sign in.": "لهذا البريد حساب بالفعل. إن كان حسابك فسجّل الدخول.",
  "text: That family has already weighed this lot.": "هذه العائلة وزنت الشحنة بالفعل.",
  "text: That isn't a valid email address.": "البريد الإلكتروني غير صحيح.",
  "text: That isn't a valid name or email address.": "الاسم أو البريد الإلكتروني غير صحيح.",
  "text: That isn't your current password.": "هذه ليست كلمة سرك الحالية.",
  "text: That isn't your password.": "هذه ليست كلمة سرك.",
  "text: That name or email address already has an account.": "لهذا الاسم أو البريد حساب بالفعل.",
  "text: That name or email address already has an account. If it's yours, sign in.": "لهذا الاسم أو البريد حساب بالفعل. إن كان حسابك فسجّل الدخول.",
  "text: That password is too common.": "كلمة السر هذه شائعة جدًا.",
  "text: That stage has no unusual loss to settle.": "ليس في هذه المرحلة فاقد غير معتاد يحتاج إلى تسوية.",
  "text: That was saved, but the server's reply was lost. Please reload the page.": "تم الحفظ، لكن رد الخادم لم يصل. أعد تحميل الصفحة.",
  "text: That was saved, but this page couldn't be brought up to date. {reason}": "تم الحفظ، لكن تعذّر تحديث الصفحة. {reason}",
  "text: That was saved, but this page is out of date. Please reload it.": "تم الحفظ، لكن الصفحة قديمة. أعد تحميلها.",
  "text: That was the same as your earlier try, so it's been saved only once.": "هذه مثل محاولتك السابقة، فحُفظت مرة واحدة فقط.",
  "text: That wasn't saved, because the server can't be reached. Please try again.": "لم يُحفظ لتعذّر الاتصال بالخادم. حاول مرة أخرى.",
  "text: That wasn't saved, because this has changed since you opened it. Please check it and try again.": "لم يُحفظ لأن البيانات تغيّرت منذ فتحتها. راجعها وحاول مرة أخرى.",
  "text: That weight is final. If it's wrong, ask the mediator.": "هذا الوزن نهائي. إن كان خاطئًا فكلّم الوسيط.",
  "text: That weight is final. The two families' weights agree, so nobody can change it.": "هذا الوزن نهائي. وزنا العائلتين متفقان، فلا يمكن لأحد تغييره.",
  "text: The change that this page was checking on was saved after all.": "تبيّن أن التعديل قد حُفظ.",
  "text: The families have to finish weighing first.": "يجب أن تنتهي العائلات من الوزن أولًا.",
  "text: The form was busy, so it didn't take what you typed: “{text}”": "كان النموذج مشغولًا، فلم يستقبل ما كتبته: «{text}»",
  "text: The form was busy, so your last press didn't count.": "كان النموذج مشغولًا، فلم تُحتسب ضغطتك الأخيرة.",
  "text: The least loss can't be more than the most.": "لا يمكن أن يزيد أقل فاقد على أكبر فاقد.",
  "text: The lot stays open, but its weights, your decisions, these sales and their shares can't change afterward.": "ستبقى الشحنة مفتوحة، لكن لن يمكن بعد ذلك تغيير أوزانها ولا قراراتك ولا هذه البيعات وأنصبتها.",
  "text: The lot's sales would weigh more than its pellets.": "سيزيد بذلك وزن مبيعات الشحنة على وزن خرزها.",
  "text: The mediator has to settle this lot first.": "يجب أن يسوّي الوسيط هذه الشحنة أولًا.",
  "text: The mediator hasn't set the terms yet.": "لم يحدد الوسيط الاتفاق بعد.",
  "text: The password can't be the name that you sign in with.": "لا يجوز أن تكون كلمة السر هي اسم الدخول.",
  "text: The password is too long. It can be at most {count} bytes.": "كلمة السر طويلة جدًا. الحد الأقصى {count} بايت.",
  "text: The password is too long. It can have at most {count} characters.": "كلمة السر طويلة جدًا. أقصى عدد للحروف {count}.",
  "text: The password is too short. It needs at least {count} characters.": "كلمة السر قصيرة جدًا. أقل عدد للحروف {count}.",
  "text: The pellets have to be weighed first.": "يجب وزن الخرز أولًا.",
  "text: The pellets haven't been sold yet.": "لم يُبع الخرز بعد.",
  "text: The rest can only be written off after a payout, with no sale waiting.": "لا يُشطب المتبقي إلا بعد صرف دفعة، وبشرط ألا تكون هناك بيعة في انتظار الصرف.",
  "text: The server can't be reached. Please try again.": "تعذّر الاتصال بالخادم. حاول مرة أخرى.",
  "text: The server didn't answer. Please try again.": "لم يرد الخادم. حاول مرة أخرى.",
  "text: The server isn't answering, so your change may not have been saved. This page will keep checking.": "الخادم لا يرد، فربما لم يُحفظ تعديلك. ستستمر الصفحة في التحقق.",
  "text: The server refused that.": "رفض الخادم هذا الطلب.",
  "text: The server refused to sign you out, so you may still be signed in.": "رفض الخادم تسجيل خروجك، فربما ما زال حسابك مفتوحًا.",
  "text: The three shares have to add up to 100%.": "يجب أن يكون مجموع الأنصبة الثلاثة 100٪.",
  "text: The two families' weights agree, so the mediator can't change the one that counts.": "وزنا العائلتين متفقان، فلا يمكن للوسيط تغيير الوزن المعتمد.",
  "text: The weights disagree": "الوزنان مختلفان",
  "text: The weights, the price and the shares can't change afterward.": "لن يمكن تغيير الأوزان ولا السعر ولا الأنصبة بعد ذلك.",
  "text: Their email": "البريد الإلكتروني",
  "text: Their family": "العائلة",
  "text: Their name": "الاسم",
  "text: Their role": "الدور",
  "text: There have been too many attempts. Try again later.": "المحاولات كثيرة. حاول لاحقًا.",
  "text: There have been too many tries. Please wait a while, and try again.": "المحاولات كثيرة. انتظر قليلًا ثم حاول مرة أخرى.",
  "text: There's no such lot in your book.": "هذه الشحنة ليست في دفترك.",
  "text: There's no such payout.": "لا توجد دفعة بهذا الرقم.",
  "text: There's nothing at this address.": "لا شيء في هذا العنوان.",
  "text: There's nothing here.": "لا شيء هنا.",
  "text: These shares can still change until the payout.": "قد تتغير هذه الأنصبة قبل الصرف.",
  "text: This browser is too old for this page, so parts of it may not work.": "هذا المتصفح قديم، وقد لا تعمل بعض أجزاء الصفحة.",
  "text: This changed to “{text}” while you were editing.": "تغيّر هذا إلى «{text}» أثناء تعديلك.",
  "text: This changed while you were editing.": "تغيّر هذا أثناء تعديلك.",
  "text: This form hasn't finished loading. Please try again.": "لم يكتمل تحميل النموذج. حاول مرة أخرى.",
  "text: This is required.": "هذه الخانة مطلوبة.",
  "text: This isn't valid.": "هذه القيمة غير صحيحة.",
  "text: This link has been used or has expired.": "هذا الرابط استُخدم أو انتهت صلاحيته.",
  "text: This lot has been canceled.": "هذه الشحنة ملغاة.",
  "text: This lot has been paid out, so it can't change.": "صُرف ثمن هذه الشحنة، فلا يمكن تغييرها.",
  "text: This lot has had a payout, so its weights and the mediator's decisions are final.": "صُرفت دفعة من هذه الشحنة، فأصبحت أوزانها وقرارات الوسيط نهائية.",
  "text: This lot has sold, so it can't be canceled. Its shares have to be paid out.": "بيعت هذه الشحنة، فلا يمكن إلغاؤها. يجب صرف أنصبتها.",
  "text: This lot hasn't been paid out.": "لم يُصرف ثمن هذه الشحنة.",
  "text: This may or may not have been saved. Please check.": "لا نعرف هل تم الحفظ. تحقق من ذلك.",
  "text: This page changed as it loaded, so nothing was done. Please try again.": "تغيّرت الصفحة أثناء تحميلها، فلم يُنفّذ شيء. حاول مرة أخرى.",
  "text: This page changed before you could answer “{text}”": "تغيّرت الصفحة قبل أن تجيب عن «{text}»",
  "text: This page couldn't be brought up to date. It will keep trying.": "تعذّر تحديث الصفحة، وستستمر المحاولة.",
  "text: This page did not load fully.": "لم يكتمل تحميل الصفحة.",
  "text: This page has changed, and your text may not have been saved. You had typed: “{text}”": "تغيّرت الصفحة، وربما لم يُحفظ ما كتبته: «{text}»",
  "text: This page is out of date. Please reload it.": "هذه الصفحة قديمة. أعد تحميلها.",
  "text: This site can't send email yet.": "لا يستطيع الموقع إرسال البريد بعد.",
  "text: This site has no room to save that. Please try again later.": "لا توجد مساحة للحفظ الآن. حاول لاحقًا.",
  "text: Those details don't match an account.": "هذه البيانات لا تطابق أي حساب.",
  "text: To": "إلى",
  "text: Today": "اليوم",
  "text: Trade": "الصنعة",
  "text: Unusually high": "أعلى من المعتاد",
  "text: Unusually low": "أقل من المعتاد",
  "text: Use theirs": "استخدام ما كتبوه",
  "text: Waiting for others": "في انتظار الآخرين",
  "text: Waiting for the server. Please keep this page open.": "في انتظار الخادم. اترك الصفحة مفتوحة.",
  "text: Waiting for you": "في انتظارك",
  "text: Washing": "الغسيل",
  "text: We have received it": "استلمناه",
  "text: We've emailed you a code.": "أرسلنا رمزًا إلى بريدك.",
  "text: Weigh it on your own scale. Neither family sees the other's weight until both are in.": "زِنها على ميزانك. لا ترى أي عائلة وزن الأخرى حتى يُسجّل الوزنان.",
  "text: Weighed, and hidden for now": "سُجّل، وهو مخفي الآن",
  "text: Weight": "الوزن",
  "text: Weight Book": "دفتر الميزان",
  "text: Weight before sorting (kg)": "الوزن قبل الفرز (كجم)",
  "text: Weight in": "الوزن الداخل",
  "text: Weight on your scale (kg)": "الوزن على ميزانك (كجم)",
  "text: Weight sold (kg)": "الوزن المبيع (كجم)",
  "text: Weight that counts (kg)": "الوزن المعتمد (كجم)",
  "text: Welcome": "أهلًا بك",
  "text: What each family recorded stays in the book.": "ما سجّلته كل عائلة يبقى في الدفتر.",
  "text: What you had typed here has been put back.": "أُعيد ما كنت قد كتبته هنا.",
  "text: Where the weight went": "أين ذهب الوزن",
  "text: Who will do it instead?": "من سيتولاها بدلًا منهم؟",
  "text: Who will make the pellets?": "من سيخرّزها؟",
  "text: Who will wash it?": "من سيغسلها؟",
  "text: With the pellet makers": "في التخريز",
  "text: With the sorters": "في الفرز",
  "text: With the washers": "في الغسيل",
  "text: Withdraw the invitation": "سحب الدعوة",
  "text: Withdraw the sale": "اسحب البيعة",
  "text: Write off the rest": "شطب المتبقي",
  "text: Write something, up to 500 characters.": "اكتب نصًا لا يزيد على 500 حرف.",
  "text: Written off": "المشطوب",
  "text: Yes, all of it": "نعم، كاملًا",
  "text: Yes, cancel it": "نعم، ألغِها",
  "text: Yes, record it": "نعم، سجّله",
  "text: Yes, release it": "نعم، اعتمده",
  "text: Yes, write it off": "نعم، اشطبه",
  "text: You aren't allowed to do that.": "ليس مسموحًا لك بذلك.",
  "text: You don't have enough storage left for that.": "لم تبق لديك مساحة كافية لذلك.",
  "text: You don't have permission to do that.": "ليس مسموحًا لك بذلك.",
  "text: You need an invitation to join.": "تحتاج إلى دعوة للانضمام.",
  "text: You recorded the other family's weight at this handover, so a relative has to record this one.": "سبق لك تسجيل وزن العائلة الأخرى في هذا التسليم، فيجب أن يسجّل أحد أقاربك هذا الوزن.",
  "text: You sign in with your organization's account, so you can't add another way to sign in.": "أنت تدخل بحساب مؤسستك، فلا يمكنك إضافة طريقة أخرى للدخول.",
  "text: You won't be able to change it afterward.": "لن تستطيع تغييره بعد ذلك.",
  "text: You're signed in now. Please try again.": "تم دخولك الآن. حاول مرة أخرى.",
  "text: You're signed out on this device. Waiting for the server.": "خرجت من هذا الجهاز. في انتظار الخادم.",
  "text: You've already been invited. To choose a password, open the link in your invitation. If that's lost or has expired, ask to be invited again.": "سبقت دعوتك. افتح رابط الدعوة لتختار كلمة سر. إن ضاع أو انتهت صلاحيته فاطلب دعوة جديدة.",
  "text: You've joined. Now ask the mediator to place you in your family's workshop.": "تم انضمامك. اطلب الآن من الوسيط أن يضمك إلى ورشة عائلتك.",
  "text: Your account": "حسابك",
  "text: Your account has been created. Please sign in.": "أُنشئ حسابك. سجّل الدخول.",
  "text: Your account may have been created. If you can't sign in, try again.": "ربما أُنشئ حسابك. إن لم تستطع الدخول فحاول مرة أخرى.",
  "text: Your earlier try may have been saved, so this one wasn't sent. Please check, and try again if you still need to.": "ربما حُفظت محاولتك السابقة، فلم تُرسل هذه. تحقق منها ثم أعد المحاولة إن لزم.",
  "text: Your earlier try was saved, so this one wasn't sent. Please check.": "حُفظت محاولتك السابقة، فلم تُرسل هذه. تحقق منها.",
  "text: Your family already has its share.": "استلمت عائلتك نصيبها بالفعل.",
  "text: Your family's shares": "أنصبة عائلتك",
  "text: Your last change may not have been saved before you left. Please check.": "ربما لم يُحفظ آخر تعديل قبل مغادرتك. تحقق منه.",
  "text: Your last change wasn't saved before you left.": "لم يُحفظ آخر تعديل قبل مغادرتك.",
  "text: Your password has been changed.": "تم تغيير كلمة السر.",
  "text: Your password has been set.": "تم حفظ كلمة السر.",
  "text: Your session has ended.": "انتهت جلستك.",
  "text: Your share": "نصيبك",
  "text: {reason} An earlier try may have been saved, so please check.": "{reason} ربما حُفظت محاولة سابقة، فتحقق منها."
}
