{
  "deps/extra/data_table/data_table.Say.table_search: Search": "搜尋",
  "deps/extra/data_table/data_table.Say.table_filter: Filter by {column}": "依{column}篩選",
  "deps/extra/data_table/data_table.Say.table_filter_in_use: Filter by {column} ({count, number})": "依{column}篩選（{count, number}）",
  "deps/extra/data_table/data_table.Say.table_yes: Yes": "是",
  "deps/extra/data_table/data_table.Say.table_no: No": "否",
  "deps/extra/data_table/data_table.Say.table_number: {n, number}": "{n, number}",
  "deps/extra/data_table/data_table.Say.table_reset: Reset": "重設",
  "deps/extra/data_table/data_table.Say.table_columns: Columns": "欄位",
  "deps/extra/data_table/data_table.Say.table_resize: Resize {column}": "調整{column}的寬度",
  "deps/extra/data_table/data_table.Say.table_sort: Sort by": "排序方式",
  "deps/extra/data_table/data_table.Say.table_unsorted: Default order": "預設順序",
  "deps/extra/data_table/data_table.Say.table_ascending: {column}, ascending": "{column}，遞增",
  "deps/extra/data_table/data_table.Say.table_descending: {column}, descending": "{column}，遞減",
  "deps/extra/data_table/data_table.Say.table_sort_rank: {column}, sort {rank, number}": "{column}，第 {rank, number} 排序",
  "deps/extra/data_table/data_table.Say.table_blank: (blank)": "（空白）",
  "deps/extra/data_table/data_table.Say.table_loading: Loading…": "載入中…",
  "deps/extra/data_table/data_table.Say.table_no_rows: Nothing here yet": "目前沒有資料",
  "deps/extra/data_table/data_table.Say.table_no_matches: No results": "找不到結果",
  "deps/extra/data_table/data_table.Say.table_no_matches_hint: Try other words, or fewer filters.": "請換個關鍵字，或減少篩選條件。",
  "deps/extra/data_table/data_table.Say.table_clear_filters: Clear filters": "清除篩選",
  "deps/extra/data_table/data_table.Say.table_select_row: Select {row}": "選取{row}",
  "deps/extra/data_table/data_table.Say.table_select_page: Select all rows shown": "選取顯示的每一列",
  "deps/extra/data_table/data_table.Say.table_select_all: Select all {total, number}": "全選 {total, number} 筆",
  "deps/extra/data_table/data_table.Say.table_selected: {count, number} of {total, number} selected": "已選 {count, number} 筆，共 {total, number} 筆",
  "deps/extra/data_table/data_table.Say.table_clear_selection: Clear selection": "取消選取",
  "deps/extra/data_table/data_table.Say.table_showing: {first, number}–{last, number} of {total, number}": "第 {first, number}–{last, number} 筆，共 {total, number} 筆",
  "deps/extra/data_table/data_table.Say.table_page_size: Rows per page": "每頁筆數",
  "deps/extra/data_table/pagination.Say.pagination_pages: Pages": "頁次",
  "deps/extra/data_table/pagination.Say.pagination_page: Page {page, number}": "第 {page, number} 頁",
  "deps/extra/data_table/pagination.Say.pagination_number: {page, number}": "{page, number}",
  "deps/extra/data_table/pagination.Say.pagination_previous: Previous page": "上一頁",
  "deps/extra/data_table/pagination.Say.pagination_next: Next page": "下一頁",
  "deps/extra/zoomable/buttons.Say.zoom_in: Zoom in": "放大",
  "deps/extra/zoomable/buttons.Say.zoom_out: Zoom out": "縮小",
  "deps/extra/zoomable/buttons.Say.zoom_fit: Show all": "顯示全部",
  "site/src/checklist_screen.Say.next: Next: {name}": "下一位：{name}",
  "site/src/checklist_screen.Say.remark_on: Remark on {name}": "「{name}」的備註",
  "site/src/circle_screen.Say.waiting: {count, plural, one {# person is} other {# people are}} waiting to be let in.": "有 {count, number} 人等候加入。",
  "site/src/link_list.Say.unlink: Remove the link with {name}": "移除與「{name}」的關聯",
  "site/src/notes_screen.Say.noted: {count, plural, =0 {Nothing noted} one {# fault noted} other {# faults noted}}": "{count, plural, =0 {尚未記錄} other {已記 # 個毛病}}",
  "site/src/people_controls.Say.change: Change {name}": "變更{name}的帳號",
  "site/src/people_controls.Say.make_teacher: Make {name} a teacher?": "要將{name}設為老師嗎？",
  "site/src/people_controls.Say.withdraw: Withdraw the invitation to {name}?": "要撤回對{name}的邀請嗎？",
  "site/src/people_screen.Say.let_in: Let {name} in": "讓{name}加入",
  "site/src/people_screen.Say.turn_away: Turn {name} away": "婉拒{name}",
  "site/src/record_rows.Say.resolve: Resolve {name}": "將「{name}」標為已改正",
  "site/src/record_rows.Say.is_resolved: {name} is resolved.": "「{name}」已改正。",
  "site/src/record_rows.Say.undo: Undo resolving {name}": "取消「{name}」的已改正標記",
  "site/src/record_rows.Say.explains: {count, plural, one {Explains # other} other {Explains # others}}": "可解釋另外 {count, number} 個",
  "site/src/student_screen.Say.explains: It explains: {names}.": "它可以解釋：{names}。",
  "site/src/record_rows.Say.explained_by: Explained by {names}": "源自{names}",
  "site/src/record_rows.Say.notes: {count, plural, one {# note} other {# notes}}": "{count, number} 筆紀錄",
  "site/src/record_rows.Say.remove: Remove the note by {observer} on {day}": "移除{observer}在{day}的紀錄",
  "site/src/student_screen.Say.sees: {name} is working on": "{name}目前的功課",
  "document: One Correction Each Morning": "每天早晨，只改一處",
  "text: Keep mine": "保留我的",
  "text: Use theirs": "採用對方的",
  "text: This changed while you were editing.": "您編輯時，這項內容已被修改。",
  "text: This isn't valid.": "內容不正確。",
  "text: Enter a whole number.": "請輸入整數。",
  "text: Choose one of the options.": "請選擇其中一項。",
  "text: Part of this form may not have loaded. Continue anyway?": "表單可能尚未完整載入。仍要繼續嗎？",
  "text: This form hasn't finished loading. Please try again.": "表單尚未載入完成，請再試一次。",
  "text: Done": "完成",
  "text: This page changed before you could answer “{text}”": "您還沒回答「{text}」，頁面就已變更",
  "text: Signing out. Please keep this page open while your changes are sent.": "正在登出。變更送出前，請勿關閉此頁。",
  "text: You're signed out on this device. Waiting for the server.": "您已在此裝置登出，正在等候伺服器。",
  "text: There's nothing at this address.": "這個網址沒有內容。",
  "text: That wasn't saved, because the server can't be reached. Please try again.": "連不上伺服器，因此未儲存。請再試一次。",
  "text: Something wasn't saved, because you were being signed in or out. Please try again.": "因為正在登入或登出，有內容未儲存。請再試一次。",
  "text: {reason} An earlier try may have been saved, so please check.": "{reason}先前那一次可能已儲存，請確認。",
  "text: Part of it may have been done, so please check.": "可能已完成一部分，請確認。",
  "text: That wasn't saved, because this has changed since you opened it. Please check it and try again.": "開啟後內容已有變更，因此未儲存。請確認後再試一次。",
  "text: A change wasn't kept, because its item has been closed, replaced or removed.": "項目已關閉、取代或移除，因此有一項變更未保留。",
  "text: Waiting for the server. Please keep this page open.": "正在等候伺服器，請勿關閉此頁。",
  "text: This page couldn't be brought up to date. It will keep trying.": "頁面無法更新，將持續重試。",
  "text: It will keep trying.": "將持續重試。",
  "text: That was saved, but this page couldn't be brought up to date. {reason}": "已儲存，但頁面無法更新。{reason}",
  "text: A change made by the previous account may or may not have been saved.": "無法確定上一個帳號的變更是否已儲存。",
  "text: Your last change may not have been saved before you left. Please check.": "您離開前的最後一項變更可能未儲存，請確認。",
  "text: Your last change wasn't saved before you left.": "您離開前的最後一項變更未儲存。",
  "text: There have been too many tries. Please wait a while, and try again.": "嘗試次數過多，請稍後再試。",
  "text: Your earlier try was saved, so this one wasn't sent. Please check.": "先前那一次已儲存，因此這次未送出。請確認。",
  "text: Your earlier try may have been saved, so this one wasn't sent. Please check, and try again if you still need to.": "先前那一次可能已儲存，因此這次未送出。請確認，如有需要再試一次。",
  "text: That didn't get through, and wasn't saved. Please try again.": "傳送失敗，未儲存。請再試一次。",
  "text: This page is out of date. Please reload it.": "頁面已過期，請重新載入。",
  "text: That was saved, but this page is out of date. Please reload it.": "已儲存，但頁面已過期。請重新載入。",
  "text: That was saved, but the server's reply was lost. Please reload the page.": "已儲存，但未收到伺服器的回應。請重新載入頁面。",
  "text: The server isn't answering, so your change may not have been saved. This page will keep checking.": "伺服器沒有回應，您的變更可能未儲存。此頁會持續確認。",
  "text: The change that this page was checking on was saved after all.": "剛才在確認的變更其實已經儲存。",
  "text: That was the same as your earlier try, so it's been saved only once.": "這與先前那一次相同，因此只儲存了一次。",
  "text: The server refused to sign you out, so you may still be signed in.": "伺服器拒絕登出，您可能仍在登入狀態。",
  "text: The server didn't answer. Please try again.": "伺服器沒有回應，請再試一次。",
  "text: You're signed in now. Please try again.": "您已登入，請再試一次。",
  "text: Dismiss": "關閉",
  "text: That could be two numbers. Write {whole} or {decimal}.": "這個數字有兩種讀法，請寫成 {whole} 或 {decimal}。",
  "text: This changed to “{text}” while you were editing.": "您編輯時，這項內容已改為「{text}」。",
  "text: This page has changed, and your text may not have been saved. You had typed: “{text}”": "頁面已變更，您的文字可能未儲存。您輸入的是：「{text}」",
  "text: This page changed as it loaded, so nothing was done. Please try again.": "頁面在載入時有變更，因此未執行。請再試一次。",
  "text: Some of what you typed was missed while the form was busy. Please check the form before you send it.": "表單忙碌時漏掉了部分輸入，送出前請先檢查。",
  "text: The form was busy, so it didn't take what you typed: “{text}”": "表單正忙，未收下您輸入的內容：「{text}」",
  "text: The form was busy, so your last press didn't count.": "表單正忙，剛才那一下沒有生效。",
  "text: This is required.": "此欄必填。",
  "text: Some changes haven't been saved. Sign out anyway?": "有些變更尚未儲存。仍要登出嗎？",
  "text: That changed just as you pressed it, so nothing was done. Please check it and press again.": "您按下時內容剛好有變更，因此未執行。請確認後再按一次。",
  "text: Please sign in.": "請先登入。",
  "text: The server refused that.": "伺服器拒絕了這項操作。",
  "text: Something went wrong.": "發生錯誤。",
  "text: The server can't be reached. Please try again.": "連不上伺服器，請再試一次。",
  "text: This may or may not have been saved. Please check.": "無法確定是否已儲存，請確認。",
  "text: This page did not load fully.": "頁面未完整載入。",
  "text: Reload": "重新載入",
  "text: (what you haven't saved will be lost)": "（未儲存的內容將會遺失）",
  "text: What you had typed here has been put back.": "已還原您先前在這裡輸入的內容。",
  "text: Keep the remark to 200 characters.": "備註請勿超過 200 字。",
  "text: Enter a name of up to 100 characters.": "請輸入姓名，最多 100 字。",
  "text: Enter a name of up to 60 characters.": "請輸入名稱，最多 60 字。",
  "text: Keep this to 500 characters.": "請勿超過 500 字。",
  "text: Your name has been changed.": "您的稱呼已變更。",
  "text: What the circle calls you": "大家怎麼稱呼您",
  "text: Change name": "變更稱呼",
  "text: Your account": "我的帳號",
  "text: Current password": "目前的密碼",
  "text: New password": "新密碼",
  "text: Change password": "變更密碼",
  "text: Your password has been changed.": "您的密碼已變更。",
  "text: Add a personal word": "加一句個別叮嚀",
  "text: Edit your word": "修改叮嚀",
  "text: Your word": "您的叮嚀",
  "text: They see it whenever this fault is their correction.": "只要這個毛病是學員的功課，就會看到這句話。",
  "text: Cancel": "取消",
  "text: Save": "儲存",
  "text: Go to the first page": "回到首頁",
  "text: Each tick is saved at once.": "勾選後會立即儲存。",
  "text: Finish": "完成",
  "text: Add a remark for the teacher": "給老師留個備註",
  "text: The teacher hasn't listed any faults yet.": "老師還沒列出任何毛病。",
  "text: All students": "所有學員",
  "text: That person isn't a student in the circle.": "這位不是拳班的學員。",
  "text: List the common faults, and link each to those that it leads to.": "列出常見的毛病，並標明各自會引起哪些毛病。",
  "text: Invite your students, and choose the senior members.": "邀請學員，並指定資深學員。",
  "text: After practice, senior members note what they saw. Each student is shown one correction.": "練完拳，資深學員記下看到的毛病。每位學員只會看到一項功課。",
  "text: The circle": "拳班",
  "text: Students": "學員",
  "text: Noted today": "今日有紀錄",
  "text: Open faults": "待改的毛病",
  "text: Resolved": "已改正",
  "text: What to teach next": "接下來教什麼",
  "text: How many students have each correction.": "每項功課各有幾位學員。",
  "text: Nobody has a correction.": "目前沒有人有功課。",
  "text: Student": "學員",
  "text: Correction": "功課",
  "text: Open": "待改",
  "text: Last noted": "最近紀錄",
  "text: A new fault": "新增毛病",
  "text: Edit this fault": "編輯這個毛病",
  "text: Name": "姓名",
  "text: Part of the body": "身體部位",
  "text: What to look for": "觀察重點",
  "text: Senior members see this as they take notes.": "資深學員記錄時會看到。",
  "text: How to practice": "練法",
  "text: A student sees this while the fault is their correction.": "這個毛病是學員的功課時，學員會看到。",
  "text: Which faults lead to which": "毛病之間的因果",
  "text: Delete this fault and its links?": "要刪除這個毛病和它的關聯嗎？",
  "text: Delete it": "確定刪除",
  "text: Delete": "刪除",
  "text: Nothing has been written yet.": "尚未填寫。",
  "text: All faults": "所有毛病",
  "text: Edit": "編輯",
  "text: List the faults that you often see, or start from some common ones and make them your own.": "請列出您常看到的毛病，或先載入常見的毛病，再依您的經驗修改。",
  "text: Start from common faults": "載入常見的毛病",
  "text: Faults": "毛病",
  "text: What goes wrong, and what it leads to.": "哪裡容易出錯，又會引起什麼。",
  "text: Add a fault": "新增毛病",
  "text: When the teacher sees that a fault has gone, it will be listed here.": "老師確認改正的毛病，會列在這裡。",
  "text: Welcome to the circle": "歡迎來到拳班",
  "text: The teacher will let you in soon. There's nothing more that you need to do.": "請稍候，等老師確認後就能開始。",
  "text: Your one correction": "您的一項功課",
  "text: A word from your teacher": "老師的叮嚀",
  "text: Nothing to correct": "目前沒有功課",
  "text: Enjoy the form. When there's something to work on, it will be here.": "安心打拳。有需要調整的地方，會顯示在這裡。",
  "text: One Correction Each Morning": "每天早晨，只改一處",
  "text: Many eyes watch the form. You take home one thing to practice.": "大家幫您看拳，您只帶一項功課回家。",
  "text: One Correction": "只改一處",
  "text: My correction": "我的功課",
  "text: Notes": "記錄",
  "text: People": "成員",
  "text: Sign out": "登出",
  "text: Sign in again": "重新登入",
  "text: Can come from": "可能源自",
  "text: Can lead to": "可能引起",
  "text: Nothing so far.": "目前沒有。",
  "text: Another cause": "另一個原因",
  "text: Another effect": "另一個後果",
  "text: Add cause": "加入原因",
  "text: Add effect": "加入後果",
  "text: Choose a fault…": "選擇毛病…",
  "text: Practice notes": "練拳紀錄",
  "text: Which practice": "哪一天的練習",
  "text: Yesterday": "昨天",
  "text: Today": "今天",
  "text: There's nobody to take notes on yet.": "目前還沒有可以記錄的學員。",
  "text: Note everything that you saw. Each student is shown just one correction, and never who noted what.": "看到什麼就記什麼。每位學員只會看到一項功課，不會看到是誰記的。",
  "text: Any notes about them will be deleted.": "這位成員的紀錄也會一併刪除。",
  "text: Withdraw it": "確定撤回",
  "text: Invite someone": "邀請成員",
  "text: The invitation is on its way.": "邀請信寄送中。",
  "text: Their name": "姓名",
  "text: Their email": "電子郵件",
  "text: Their role": "身分",
  "text: Invite": "邀請",
  "text: Enable the account": "啟用帳號",
  "text: Disable the account": "停用帳號",
  "text: Withdraw the invitation": "撤回邀請",
  "text: A teacher sees everything, and can change anyone's role, including yours.": "老師能看到所有內容，也能變更任何人的身分，包括您的。",
  "text: Invited": "已邀請",
  "text: Disabled": "已停用",
  "text: Senior members take notes, and are students too.": "資深學員負責記錄，本身也是學員。",
  "text: Waiting to be let in": "等候加入",
  "text: Turn away": "婉拒",
  "text: Let in": "同意加入",
  "text: Email": "電子郵件",
  "text: Role": "身分",
  "text: Changes": "變更",
  "text: Resolve": "標為已改正",
  "text: Remove this note as a mistake?": "這筆紀錄有誤，要移除嗎？",
  "text: If the fault was there and has gone, resolve it instead.": "如果毛病確實有過，而且已經改掉，請改用「標為已改正」。",
  "text: Remove it": "確定移除",
  "text: Undo": "復原",
  "text: Forgot your password?": "忘記密碼？",
  "text: Send a link": "寄送連結",
  "text: If that address has an account, a link is on its way. We send at most one every ten minutes. If your invitation has expired, ask to be invited again.": "如果這個信箱有帳號，連結就會寄出，每十分鐘最多一封。如果邀請已過期，請老師重新邀請。",
  "text: Back": "返回",
  "text: Choose a password": "設定密碼",
  "text: Your password has been set.": "密碼已設定。",
  "text: Sign in with it": "用新密碼登入",
  "text: Password": "密碼",
  "text: Set password": "設定密碼",
  "text: Get a new link": "取得新連結",
  "text: Welcome": "歡迎",
  "text: Sign in": "登入",
  "text: Create an account": "建立帳號",
  "text: Your session has ended.": "您的登入已逾時。",
  "text: Continue as a visitor": "以訪客身分繼續",
  "text: Your account may have been created. If you can't sign in, try again.": "您的帳號可能已建立。如果無法登入，請再試一次。",
  "text: We've emailed you a code.": "驗證碼已寄到您的信箱。",
  "text: Code": "驗證碼",
  "text: Join": "加入",
  "text: A dashed fault isn't open in this student, but links two that are.": "虛線的毛病不在這位學員的待改之列，但它串起了兩個待改的毛病。",
  "text: Note a fault": "記錄毛病",
  "text: No fault is open, so there's no correction.": "沒有待改的毛病，所以沒有功課。",
  "text: It explains no others, and none has been open for longer.": "它不能解釋其他毛病，但也沒有比它更早出現的。",
  "text: Newcomer": "新成員",
  "text: Senior member": "資深學員",
  "text: Teacher": "老師",
  "text: Feet and stance": "腳與步型",
  "text: Hips and knees": "胯與膝",
  "text: Back and waist": "腰與背",
  "text: Shoulders and arms": "肩與手",
  "text: Head and gaze": "頭與眼神",
  "text: Breath and pace": "呼吸與節奏",
  "text: OK": "確定",
  "text: Notifications": "通知",
  "text: This browser is too old for this page, so parts of it may not work.": "瀏覽器版本太舊，部分功能可能無法使用。",
  "text: A password has to be 1 to 4,096 bytes.": "密碼長度須為 1 至 4,096 個位元組。",
  "text: A service that this site needs isn't available. Please try again.": "本站所需的服務暫時無法使用，請再試一次。",
  "text: Another fault already has that name.": "已經有同名的毛病。",
  "text: Sign in again first.": "請先重新登入。",
  "text: Someone else has to note your own faults.": "自己的毛病要由別人來記錄。",
  "text: That account has been disabled.": "這個帳號已停用。",
  "text: That account needs a code to sign in, and this page can't take one.": "這個帳號登入時需要驗證碼，但此頁無法輸入。",
  "text: That code is wrong or has expired.": "驗證碼錯誤或已過期。",
  "text: That didn't go through, because this has changed since you saw it. Please check it and try again.": "您看過之後內容已有變更，因此未執行。請確認後再試一次。",
  "text: That email address already has an account. If it's yours, sign in.": "這個信箱已有帳號。如果是您的，請直接登入。",
  "text: That fault is in a student's record, so it can't be deleted.": "這個毛病已在學員的紀錄中，無法刪除。",
  "text: That fault is no longer on the list.": "這個毛病已不在清單上。",
  "text: That fault is no longer open.": "這個毛病已不在待改之列。",
  "text: That isn't a valid email address.": "電子郵件格式不正確。",
  "text: That isn't a valid name or email address.": "名稱或電子郵件格式不正確。",
  "text: That isn't your current password.": "這不是您目前的密碼。",
  "text: That isn't your password.": "密碼不正確。",
  "text: That link would make a fault cause itself: {loop}.": "這個關聯會讓毛病成為自己的原因：{loop}。",
  "text: That name or email address already has an account.": "這個名稱或信箱已有帳號。",
  "text: That name or email address already has an account. If it's yours, sign in.": "這個名稱或信箱已有帳號。如果是您的，請直接登入。",
  "text: That note has been removed.": "這筆紀錄已被移除。",
  "text: That password is too common.": "這個密碼太常見。",
  "text: That's only for the teacher and senior members.": "這項功能僅限老師和資深學員使用。",
  "text: The password can't be the name that you sign in with.": "密碼不能與登入名稱相同。",
  "text: The password is too long. It can be at most {count} bytes.": "密碼太長，最多 {count} 個位元組。",
  "text: The password is too long. It can have at most {count} characters.": "密碼太長，最多 {count} 個字元。",
  "text: The password is too short. It needs at least {count} characters.": "密碼太短，至少需要 {count} 個字元。",
  "text: There have been too many attempts. Try again later.": "嘗試次數過多，請稍後再試。",
  "text: This link has been used or has expired.": "這個連結已使用過或已過期。",
  "text: This site can't send email yet.": "本站目前還無法寄信。",
  "text: This site has no room to save that. Please try again later.": "本站儲存空間不足，請稍後再試。",
  "text: Those details don't match an account.": "電子郵件或密碼不正確。",
  "text: To keep someone out, disable their account.": "若不想讓某人使用，請停用其帳號。",
  "text: You can only note today's practice or yesterday's.": "只能記錄今天或昨天的練習。",
  "text: You don't have enough storage left for that.": "您的儲存空間不足。",
  "text: You sign in with your organization's account, so you can't add another way to sign in.": "您是用所屬組織的帳號登入，無法新增其他登入方式。",
  "text: You've already been invited. To choose a password, open the link in your invitation. If that's lost or has expired, ask to be invited again.": "您已受邀。請開啟邀請信中的連結來設定密碼。如果信件遺失或已過期，請老師重新邀請。",
  "text: You've already begun a list of your own.": "您已經建立了自己的清單。",
  "text: Your account has been created. Please sign in.": "帳號已建立，請登入。",
  "text: {name} is already invited at that address. To invite them again, enter that name.": "這個信箱已用來邀請{name}。如要重新邀請，請輸入相同的姓名。",
  "text: That invitation has been withdrawn.": "這份邀請已撤回。",
  "text: They've already accepted, so their address can't be changed.": "對方已接受邀請，因此無法變更信箱。",
  "text: An invitation can't make a teacher. Make them a student or a senior member first.": "邀請不能讓人成為老師。請先將對方設為學員或資深學員。",
  "site/src/people_controls.Say.correct_address: Correct the address of {name}": "更正{name}的信箱",
  "text: Correct the address": "更正信箱",
  "text: A link is mailed to the new address, and every earlier link stops working.": "連結會寄到新的信箱，先前的連結全部失效。",
  "text: No link is sent while their account is disabled. Enable it afterward, and invite them again.": "帳號停用期間不會寄出連結。更正後請啟用帳號，再重新邀請。",
  "text: The address has been corrected.": "信箱已更正。",
  "text: Fault name": "名稱",
  "text: The notes of this fault have changed. Look them over, and try again.": "這個毛病的紀錄有變動。請看過之後再試一次。",
  "text: That account may be in use, so it can't be withdrawn.": "這個帳號可能已在使用，無法撤回。",
  "text: There's nothing here.": "找不到這項資料。",
  "text: You don't have permission to do that.": "您沒有這項權限。",
  "site/src/people_controls.Say.rename: Rename {name}": "變更{name}的姓名",
  "site/src/people_screen.Say.rename: Rename {name}": "變更{name}的姓名",
  "text: Rename": "改名",
  "text: To change your name, ask the teacher.": "如要變更稱呼，請告訴老師。",
  "text: {name} already has that name, or one like it.": "{name}已使用相同或相近的姓名。",
  "text: {name} already has that name, or one like it. Rename the newcomer first.": "{name}已使用相同或相近的姓名。請先為這位新成員改名。",
  "text: Name like another's": "與他人姓名相近",
  "text: That fault has both a cause and an effect. Change its links before you delete it.": "這個毛病同時有原因和後果。請先調整它的關聯，再刪除。",
  "site/src/checklist_screen.Say.untick: Untick {name} and delete its remark?": "要取消勾選「{name}」，並刪除它的備註嗎？",
  "text: Untick it": "確定刪除",
  "text: Leave without saving your changes?": "變更尚未儲存。仍要離開嗎？",
  "site/src/checklist_saving.Say.not_saved: Your change to “{box}” wasn't saved for {name}. {reason}": "您對{name}的「{box}」所做的變更未儲存。{reason}",
  "site/src/checklist_saving.Say.in_doubt: Your change to “{box}” may not have been saved for {name}. Please check.": "您對{name}的「{box}」所做的變更可能未儲存，請確認。",
  "text: An invitation can only make a student or a senior member.": "邀請時只能指定為學員或資深學員。",
  "text: Nobody can be made a teacher until they've accepted their invitation.": "對方接受邀請之後，才能設為老師。",
  "text: I watched their whole form": "我看完了整套拳",
  "text: Whatever is unticked wasn't seen.": "沒勾選的毛病，表示沒有看到。",
  "text: Watched": "已看過",
  "site/src/mark_list.Say.remove: Remove the mark by {observer} on {day}": "移除{observer}在{day}的看拳紀錄",
  "text: Who watched": "誰看過整套拳",
  "text: Nobody has watched their whole form yet.": "還沒有人看過這位學員的整套拳。",
  "text: Show earlier marks": "顯示更早的看拳紀錄",
  "text: Remove this mark as a mistake?": "這筆看拳紀錄有誤，要移除嗎？",
  "site/src/record_rows.Say.last_seen: Last seen {day}": "最後一次出現：{day}",
  "site/src/record_rows.Say.clear: {count, plural, one {# clear practice} other {# clear practices}}": "{count, number} 次練習未再出現",
  "text: Looks gone": "看來已改掉",
  "text: Enter a whole number from 1 to 30.": "請輸入 1 到 30 的整數。",
  "text: Select at least one fault.": "請至少選一個毛病。",
  "text: Nothing was resolved, because {name} is no longer open.": "「{name}」已不在待改之列，因此全部都未標為已改正。",
  "text: Nothing was resolved, because {name} no longer looks gone.": "「{name}」現在看來還沒改掉，因此全部都未標為已改正。",
  "text: Nothing was resolved, because the notes of {name} have changed.": "「{name}」的紀錄有變動，因此全部都未標為已改正。",
  "site/src/ready_screen.Say.how: A fault is listed here once its student has been watched on {needed, plural, one {# day} other {# days}} since it was last seen. Observers record that by ticking “I watched their whole form” on the checklist.": "毛病最後一次出現之後，只要有 {needed, number} 天有人看過這位學員的整套拳，就會列在這裡。看拳的人請在記錄時勾選「我看完了整套拳」。",
  "site/src/ready_screen.Say.fault_in: {fault} in {name}": "{name}的「{fault}」",
  "site/src/ready_screen.Say.would_be: Their correction would then be {fault}.": "之後的功課會是「{fault}」。",
  "site/src/ready_screen.Say.resolve: {count, plural, =0 {Nothing selected} one {Resolve # fault} other {Resolve # faults}}": "{count, plural, =0 {尚未選取} other {將 # 個毛病標為已改正}}",
  "site/src/ready_screen.Say.resolve_for: {label} for {name}": "{name}：{label}",
  "site/src/ready_screen.Say.resolved: Resolved for {name}: {faults}.": "{name}已改正：{faults}。",
  "text: Ready to resolve": "可標為已改正",
  "text: No fault looks gone.": "目前沒有看來已改掉的毛病。",
  "text: They would then have no correction.": "之後就沒有功課了。",
  "text: When a fault looks gone": "怎樣算是看來已改掉",
  "text: A clear practice is a day, since the fault was last seen, on which someone watched the student's whole form. This number is for the whole circle.": "毛病最後一次出現之後，每有一天有人看過這位學員的整套拳，就算一次練習未再出現。這個次數適用於整個拳班。",
  "text: The number has been saved.": "次數已儲存。",
  "text: Clear practices needed": "需要幾次練習未再出現",
  "site/src/circle_screen.Say.ready: {count, plural, =0 {No student has} one {# student has} other {# students have}} a fault that looks gone.": "{count, plural, =0 {目前沒有學員} other {有 # 位學員}}的毛病看來已改掉。",
  "text: Last watched": "最近看拳",
  "text: never": "從未",
  "text: {name} can't be pinned, because it isn't open in this student.": "「{name}」不在這位學員的待改之列，因此無法指定為功課。",
  "text: {name} can't be pinned while {cause}, which leads to it, is open.": "「{name}」源自「{cause}」。在「{cause}」改正之前，無法指定為功課。",
  "site/src/pin_controls.Say.pin: Pin {name}": "指定「{name}」為功課",
  "site/src/pin_controls.Say.unpin: Unpin {name}": "取消指定「{name}」",
  "site/src/pin_controls.Say.waits_to_open: The pin on {name} is waiting until that fault is open again.": "指定的「{name}」暫不生效，要等這個毛病再次列入待改。",
  "site/src/pin_controls.Say.waits_for_causes: The pin on {name} is waiting, because it's explained by {causes}.": "指定的「{name}」暫不生效，因為它源自尚未改正的{causes}。",
  "site/src/student_screen.Say.otherwise: Without the pin, their correction would be {name}.": "如果沒有指定，功課會是「{name}」。",
  "text: Pinned": "已指定",
  "text: Pin": "指定為功課",
  "text: Unpin": "取消指定"
}
