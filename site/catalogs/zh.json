{
  "deps/extra/data_table/data_table.Say.table_ascending: {column}, ascending": "{column}，升序",
  "deps/extra/data_table/data_table.Say.table_blank: (blank)": "（空）",
  "deps/extra/data_table/data_table.Say.table_clear_filters: Clear filters": "清除筛选",
  "deps/extra/data_table/data_table.Say.table_clear_selection: Clear selection": "取消选择",
  "deps/extra/data_table/data_table.Say.table_columns: Columns": "列",
  "deps/extra/data_table/data_table.Say.table_descending: {column}, descending": "{column}，降序",
  "deps/extra/data_table/data_table.Say.table_filter: Filter by {column}": "按{column}筛选",
  "deps/extra/data_table/data_table.Say.table_filter_in_use: Filter by {column} ({count, number})": "按{column}筛选（{count, number}）",
  "deps/extra/data_table/data_table.Say.table_loading: Loading…": "加载中…",
  "deps/extra/data_table/data_table.Say.table_no: No": "否",
  "deps/extra/data_table/data_table.Say.table_no_matches: No results": "没有结果",
  "deps/extra/data_table/data_table.Say.table_no_matches_hint: Try other words, or fewer filters.": "请换个关键词，或减少筛选条件。",
  "deps/extra/data_table/data_table.Say.table_no_rows: Nothing here yet": "暂无内容",
  "deps/extra/data_table/data_table.Say.table_number: {n, number}": "{n, number}",
  "deps/extra/data_table/data_table.Say.table_page_size: Rows per page": "每页行数",
  "deps/extra/data_table/data_table.Say.table_reset: Reset": "重置",
  "deps/extra/data_table/data_table.Say.table_resize: Resize {column}": "调整“{column}”的宽度",
  "deps/extra/data_table/data_table.Say.table_search: Search": "搜索",
  "deps/extra/data_table/data_table.Say.table_select_all: Select all {total, number}": "选择全部 {total, number} 行",
  "deps/extra/data_table/data_table.Say.table_select_page: Select all rows shown": "选择显示的所有行",
  "deps/extra/data_table/data_table.Say.table_select_row: Select {row}": "选择{row}",
  "deps/extra/data_table/data_table.Say.table_selected: {count, number} of {total, number} selected": "已选 {count, number} 行，共 {total, number} 行",
  "deps/extra/data_table/data_table.Say.table_showing: {first, number}–{last, number} of {total, number}": "第 {first, number}–{last, number} 行，共 {total, number} 行",
  "deps/extra/data_table/data_table.Say.table_sort: Sort by": "排序",
  "deps/extra/data_table/data_table.Say.table_sort_rank: {column}, sort {rank, number}": "{column}，第 {rank, number} 排序",
  "deps/extra/data_table/data_table.Say.table_unsorted: Default order": "默认顺序",
  "deps/extra/data_table/data_table.Say.table_yes: Yes": "是",
  "deps/extra/data_table/pagination.Say.pagination_next: Next page": "下一页",
  "deps/extra/data_table/pagination.Say.pagination_number: {page, number}": "{page, number}",
  "deps/extra/data_table/pagination.Say.pagination_page: Page {page, number}": "第 {page, number} 页",
  "deps/extra/data_table/pagination.Say.pagination_pages: Pages": "分页",
  "deps/extra/data_table/pagination.Say.pagination_previous: Previous page": "上一页",
  "document: Learning a New Model": "新机型计件",
  "site/src/accepted_day.Say.amend: Amend this day": "更正这一天",
  "site/src/accepted_day.Say.change: Change the amendment": "修改更正单",
  "site/src/accepted_day.Say.confirm_withdrawal: Withdraw this amendment?": "撤回这张更正单？",
  "site/src/accepted_day.Say.nothing_stands: As it now stands, nothing was built on this day.": "更正后，这一天没有产量。",
  "site/src/accepted_day.Say.stands: The counts that now stand: {counts}": "当前有效的台数：{counts}",
  "site/src/accepted_day.Say.withdraw: Withdraw": "撤回",
  "site/src/account_screen.Say.change: Change password": "修改密码",
  "site/src/account_screen.Say.changed: Your password has been changed.": "密码已修改。",
  "site/src/account_screen.Say.new_password: New password": "新密码",
  "site/src/account_screen.Say.old_password: Current password": "当前密码",
  "site/src/account_screen.Say.title: Your account": "我的账号",
  "site/src/amendment_details.Say.accepted_by: Accepted by {name}, {time}.": "{name}已于 {time} 通过。",
  "site/src/amendment_details.Say.returned_by: Returned by {name}, {time}: {reason}": "{name}已于 {time} 退回：{reason}",
  "site/src/amendment_details.Say.written_by: Written by {name}, {time}.": "{name}于 {time} 填写。",
  "site/src/amendment_form.Say.cancel: Cancel": "取消",
  "site/src/amendment_form.Say.difference: Difference in pay": "工资差额",
  "site/src/amendment_form.Say.hand_in: Hand in the amendment": "提交更正单",
  "site/src/amendment_form.Say.handed_in: The amendment is waiting for a supervisor.": "更正单已提交，等待主管审核。",
  "site/src/amendment_form.Say.question: What are the right counts?": "正确的台数是多少？",
  "site/src/amendment_form.Say.reason: Reason for the amendment": "更正原因",
  "site/src/amendment_form.Say.unchanged: Change a count to see the difference that it makes.": "修改台数，即可看到工资差额。",
  "site/src/app.Say.go_home: Go to the first screen": "返回首页",
  "site/src/closing.Say.close_month: Close this month": "本月结账",
  "site/src/closing.Say.closed_by: Closed by {name}, {time}.": "{name}已于 {time} 结账。",
  "site/src/closing.Say.final: This month has {amount} to pay. Earlier months close with it, and this can't be undone.": "本月应发工资共 {amount}。更早的月份会一并结账，结账后不能撤销。",
  "site/src/closing.Say.none_waiting: Nothing is waiting in this month or an earlier one.": "本月及更早的月份没有待审核的单据。",
  "site/src/closing.Say.question: Close {month}?": "要为{month}结账吗？",
  "site/src/closing.Say.waiting: {work} {count, plural, one {is} other {are}} still waiting, and will move to the next month.": "还有 {work}待审核，将转入下个月。",
  "site/src/counting.Say.amendments: {count, plural, one {# amendment} other {# amendments}}": "{count, number} 张更正单",
  "site/src/counting.Say.both: {sheets} and {amendments}": "{sheets}和 {amendments}",
  "site/src/counting.Say.sheets: {count, plural, one {# sheet} other {# sheets}}": "{count, number} 张计件单",
  "site/src/day_question.Say.accept: Accept": "通过",
  "site/src/day_question.Say.accepted: Accepted {amount} for {work}.": "已通过 {amount}（{work}）。",
  "site/src/day_question.Say.cancel: Cancel": "取消",
  "site/src/day_question.Say.changed: {count, plural, one {# was left out, since it had} other {# were left out, since they had}} changed or been decided in the meantime.": "有 {count, number} 张在此期间已有变动或已被审核，本次未处理。",
  "site/src/day_question.Say.earlier_day: An earlier day of theirs has to be decided first.": "须先审核此人较早的一天。",
  "site/src/day_question.Say.held: {work} will stay in the queue:": "{work}将继续等待审核：",
  "site/src/day_question.Say.listed: To be accepted": "将通过的单据",
  "site/src/day_question.Say.none_accepted: Nothing was accepted.": "没有通过任何单据。",
  "site/src/day_question.Say.none_ready: There's nothing on this day that you can accept now.": "这一天目前没有你可以通过的单据。",
  "site/src/day_question.Say.pay: Pay": "工资",
  "site/src/day_question.Say.question: Accept {day}?": "整天通过 {day}？",
  "site/src/day_question.Say.to_accept: This accepts {amount} in all, for {work}.": "将通过 {work}，共 {amount}。",
  "site/src/day_question.Say.units: Units": "台数",
  "site/src/day_question.Say.worker: Assembler": "装配员",
  "site/src/day_question.Say.you_wrote: You wrote this amendment, so it needs another supervisor.": "这张更正单是你填写的，须由另一位主管审核。",
  "site/src/day_question.Say.your_own: It's your own work, so it needs another supervisor.": "这是你自己的单据，须由另一位主管审核。",
  "site/src/decision.Say.accept: Accept": "通过",
  "site/src/decision.Say.accept_amendment: Accept the amendment to {name}'s {day}": "通过{name}{day}的更正单",
  "site/src/decision.Say.accept_sheet: Accept {name}'s sheet for {day}": "通过{name}{day}的计件单",
  "site/src/decision.Say.accepted: Accepted {amount} for {name}.": "已通过 {amount}（{name}）。",
  "site/src/decision.Say.cancel: Cancel": "取消",
  "site/src/decision.Say.changes_pay: It changes their pay by {amount}.": "此人的工资将因此调整 {amount}。",
  "site/src/decision.Say.confirm_return: Return it": "确认退回",
  "site/src/decision.Say.final: It pays {amount}, and can't be changed afterward.": "应付 {amount}，通过后不能更改。",
  "site/src/decision.Say.oldest_first: Decide the earlier day first": "请先审核较早的一天",
  "site/src/decision.Say.reason: What should they put right?": "需要更正什么？",
  "site/src/decision.Say.send_back: Return": "退回",
  "site/src/decision.Say.send_back_amendment: Return the amendment to {name}'s {day}": "退回{name}{day}的更正单",
  "site/src/decision.Say.send_back_sheet: Return {name}'s sheet for {day}": "退回{name}{day}的计件单",
  "site/src/earnings_screen.Say.brought_forward: Brought forward": "上月结转",
  "site/src/earnings_screen.Say.closed: This month is closed. Any late sheet is paid in a later one.": "本月已结账。补报的计件单在之后的月份支付。",
  "site/src/earnings_screen.Say.extra: Of that, for learning": "其中学习补贴",
  "site/src/earnings_screen.Say.from_later_pay: {amount} will be taken from later pay.": "{amount} 将从以后的工资中扣除。",
  "site/src/earnings_screen.Say.pay: Accepted pay": "已通过的工资",
  "site/src/earnings_screen.Say.title: My earnings": "我的收入",
  "site/src/earnings_screen.Say.to_pay: To pay": "应发工资",
  "site/src/earnings_screen.Say.units: Units accepted": "已通过台数",
  "site/src/earnings_screen.Say.waiting: Waiting (estimate)": "待审核（预估）",
  "site/src/estimate.Say.bad_count: Enter a whole number from 0 to 9,999.": "请输入 0 到 9,999 的整数。",
  "site/src/ladders_screen.Say.built: {count, number} built, most recently on {day}": "已做 {count, number} 台，最近一次是{day}",
  "site/src/ladders_screen.Say.intro: Your first units of a model pay the most. Sheets that are waiting count here too.": "每个机型最初几台的单价最高。待审核的计件单也计算在内。",
  "site/src/ladders_screen.Say.left_on_step: {count, number} more at this rate, and then {rate}.": "此单价还剩 {count, number} 台，之后为 {rate}。",
  "site/src/ladders_screen.Say.moved_back: Back one step after {days} days away": "间隔 {days} 天，退回一档",
  "site/src/ladders_screen.Say.moves_back: Moves back a step if not built again before {day}.": "如果在{day}之前没有再做，将退回一档。",
  "site/src/ladders_screen.Say.never_built: Not built yet": "还没做过",
  "site/src/ladders_screen.Say.next_unit: for the next unit": "下一台的单价",
  "site/src/ladders_screen.Say.no_models: There are no models yet.": "还没有机型。",
  "site/src/ladders_screen.Say.standard: This is the standard rate.": "已是标准单价。",
  "site/src/ladders_screen.Say.title: My ladders": "我的单价阶梯",
  "site/src/layout.Say.app_name: Learning a New Model": "新机型计件",
  "site/src/layout.Say.bad_date: That date isn't complete, or doesn't exist.": "日期不完整或不存在。",
  "site/src/layout.Say.earnings: Earnings": "收入",
  "site/src/layout.Say.ladders: Ladders": "阶梯",
  "site/src/layout.Say.models: Models": "机型",
  "site/src/layout.Say.my_sheet: Sheet": "计件单",
  "site/src/layout.Say.orders: Orders": "订单",
  "site/src/layout.Say.payroll: Payroll": "工资表",
  "site/src/layout.Say.people: People": "人员",
  "site/src/layout.Say.review: Review": "审核",
  "site/src/layout.Say.sign_in_again: Sign in again": "重新登录",
  "site/src/layout.Say.sign_out: Sign out": "退出登录",
  "site/src/model_fields.Say.add_step: Add a step": "增加一档",
  "site/src/model_fields.Say.break_days: Long break (days)": "长间隔（天）",
  "site/src/model_fields.Say.break_hint: Every unit after the last step pays the standard rate. A worker who comes back after a long break moves back one step.": "做完最后一档后，每台按标准单价计算。工人在长间隔后再做此机型，会退回一档。",
  "site/src/model_fields.Say.name: Name": "名称",
  "site/src/model_fields.Say.no_preview: Fill in the rates, each lower than the one before, to see the ladder.": "填好各档单价（须逐档降低）后，这里会显示阶梯。",
  "site/src/model_fields.Say.preview: What each unit pays": "每台单价",
  "site/src/model_fields.Say.remove_step: Remove the last step": "删除最后一档",
  "site/src/model_fields.Say.standard_rate: Standard rate (¥)": "标准单价（元）",
  "site/src/model_fields.Say.step_rate: Rate on step {step} (¥)": "第 {step} 档单价（元）",
  "site/src/model_fields.Say.step_units: Units on step {step}": "第 {step} 档台数",
  "site/src/model_screen.Say.history: History of rates": "单价记录",
  "site/src/model_screen.Say.intro: A change of rates never alters work that has already been accepted.": "调整单价不会改变已经通过的工资。",
  "site/src/model_screen.Say.long_break: Long break: {days} days": "长间隔：{days} 天",
  "site/src/model_screen.Say.reaches: New rates will also apply to {work} that {count, plural, one {is} other {are}} waiting. To pay the old rates, accept first.": "新单价也会用于待审核的 {work}。如要按原单价支付，请先通过这些单据。",
  "site/src/model_screen.Say.retired: Retired: no longer offered on sheets": "停产：不再出现在计件单上",
  "site/src/model_screen.Say.save: Save changes": "保存修改",
  "site/src/model_screen.Say.saved: The changes are saved.": "修改已保存。",
  "site/src/models_screen.Say.add: Add this model": "添加此机型",
  "site/src/models_screen.Say.break_rule: Back one step after {days} days away": "间隔 {days} 天，退回一档",
  "site/src/models_screen.Say.intro: Each model has a ladder of rates, which steps down as a worker gains practice.": "每个机型都有单价阶梯，工人越熟练，单价逐档降低。",
  "site/src/models_screen.Say.new_model: New model": "新增机型",
  "site/src/models_screen.Say.no_models: There are no models yet. Add one, and assemblers can hand in their sheets.": "还没有机型。添加后，装配员就可以交计件单了。",
  "site/src/models_screen.Say.retired: Retired": "已停产",
  "site/src/models_screen.Say.title: Models": "机型",
  "site/src/month_chart.Say.best_day: Best day {amount}. Days that are waiting are paler.": "单日最高 {amount}。浅色为待审核。",
  "site/src/month_chart.Say.chart: Pay for each day. The table below has the same figures.": "每日工资。下表列出了相同的数字。",
  "site/src/month_picker.Say.next: Next month": "下个月",
  "site/src/month_picker.Say.previous: Previous month": "上个月",
  "site/src/orders_screen.Say.bad_units: Enter a whole number from 1 to 9,999.": "请输入 1 到 9,999 的整数。",
  "site/src/orders_screen.Say.intro: See who could build it most cheaply, from where each assembler stands on the ladder.": "根据每位装配员所在的档位，看看由谁来做成本最低。",
  "site/src/orders_screen.Say.model: Model": "机型",
  "site/src/orders_screen.Say.no_models: Add a model first.": "请先添加机型。",
  "site/src/orders_screen.Say.start: Start date (today if blank)": "开工日期（留空为今天）",
  "site/src/orders_screen.Say.title: Plan an order": "订单测算",
  "site/src/orders_screen.Say.units: Units": "台数",
  "site/src/pay_bar.Say.extra: Extra for learning": "学习补贴",
  "site/src/pay_bar.Say.standard: Pay at the standard rate": "按标准单价的工资",
  "site/src/payroll_file.Say.brought_forward: Brought forward": "上月结转",
  "site/src/payroll_file.Say.days: Days": "天数",
  "site/src/payroll_file.Say.email: Email": "邮箱",
  "site/src/payroll_file.Say.extra: Extra for learning": "学习补贴",
  "site/src/payroll_file.Say.pay: Accepted pay": "已通过的工资",
  "site/src/payroll_file.Say.to_pay: To pay": "应发工资",
  "site/src/payroll_file.Say.units: Units": "台数",
  "site/src/payroll_file.Say.worker: Assembler": "装配员",
  "site/src/payroll_screen.Say.brought_forward: Brought forward": "上月结转",
  "site/src/payroll_screen.Say.days: Days": "天数",
  "site/src/payroll_screen.Say.download: Download CSV": "下载 CSV",
  "site/src/payroll_screen.Say.extra: Extra for learning": "学习补贴",
  "site/src/payroll_screen.Say.no_assemblers: There are no assemblers yet. An admin can invite them on the People screen.": "还没有装配员。管理员可以在“人员”页面邀请。",
  "site/src/payroll_screen.Say.pay: Accepted pay": "已通过的工资",
  "site/src/payroll_screen.Say.title: Payroll": "工资表",
  "site/src/payroll_screen.Say.to_pay: To pay": "应发工资",
  "site/src/payroll_screen.Say.units: Units": "台数",
  "site/src/payroll_screen.Say.waiting: Waiting (estimate)": "待审核（预估）",
  "site/src/payroll_screen.Say.worker: Assembler": "装配员",
  "site/src/payslip_screen.Say.ladders: Ladders today": "当前档位",
  "site/src/people_dialogs.Say.admin: Admin": "管理员",
  "site/src/people_dialogs.Say.admin_warning: An admin can demote or disable any other admin, including you.": "管理员可以降级或停用其他任何管理员，包括你。",
  "site/src/people_dialogs.Say.assembler: Assembler": "装配员",
  "site/src/people_dialogs.Say.email: Their email": "对方邮箱",
  "site/src/people_dialogs.Say.invite: Invite": "邀请",
  "site/src/people_dialogs.Say.invite_title: Invite someone": "邀请人员",
  "site/src/people_dialogs.Say.invited: They'll get a link by email to choose a password.": "对方会收到一封邮件，通过其中的链接设置密码。",
  "site/src/people_dialogs.Say.name: Their name": "姓名",
  "site/src/people_dialogs.Say.rename_title: Rename": "修改姓名",
  "site/src/people_dialogs.Say.role: Their role": "对方角色",
  "site/src/people_dialogs.Say.save: Save": "保存",
  "site/src/people_dialogs.Say.supervisor: Supervisor": "主管",
  "site/src/people_screen.Say.actions: Actions": "操作",
  "site/src/people_screen.Say.disable: Disable": "停用",
  "site/src/people_screen.Say.disabled: Disabled": "已停用",
  "site/src/people_screen.Say.email: Email": "邮箱",
  "site/src/people_screen.Say.enable: Enable": "启用",
  "site/src/people_screen.Say.invite: Invite someone": "邀请人员",
  "site/src/people_screen.Say.invited: Invited": "已邀请",
  "site/src/people_screen.Say.make: Make {role}": "设为{role}",
  "site/src/people_screen.Say.manage: Manage {name}": "管理{name}",
  "site/src/people_screen.Say.name: Name": "姓名",
  "site/src/people_screen.Say.rename: Rename": "修改姓名",
  "site/src/people_screen.Say.role: Role": "角色",
  "site/src/people_screen.Say.title: People": "人员",
  "site/src/people_screen.Say.withdraw: Withdraw the invitation": "撤回邀请",
  "site/src/quotes.Say.after_break: After a break": "长间隔后",
  "site/src/quotes.Say.assemblers: Assemblers": "装配员",
  "site/src/quotes.Say.bar: Standard pay and extra": "标准工资与补贴",
  "site/src/quotes.Say.built: Built so far": "累计台数",
  "site/src/quotes.Say.cheapest: Cheapest": "成本最低",
  "site/src/quotes.Say.cost: Cost": "成本",
  "site/src/quotes.Say.days: Days at their pace": "按其速度所需天数",
  "site/src/quotes.Say.more: Over the cheapest": "比最低多",
  "site/src/quotes.Say.saving: That's {amount} less than the most expensive.": "比最高的少 {amount}。",
  "site/src/quotes.Say.tied: {count, plural, one {# other costs} other {# others cost}} the same.": "另有 {count, number} 人成本相同。",
  "site/src/receipt.Say.accepted: Accepted": "已通过",
  "site/src/receipt.Say.after_break: Back one step after {days} days away": "间隔 {days} 天，退回一档",
  "site/src/receipt.Say.amendment: Amendment": "更正单",
  "site/src/receipt.Say.correction: Correction to {day}": "{day}的差额",
  "site/src/receipt.Say.difference: Difference": "差额",
  "site/src/receipt.Say.estimate: Estimated total": "预估合计",
  "site/src/receipt.Say.estimated_difference: Estimated difference": "预估差额",
  "site/src/receipt.Say.extra: {amount} of it is extra for learning": "其中学习补贴 {amount}",
  "site/src/receipt.Say.late: Later days were accepted first, and this day moves their units along the ladder.": "之后的日期已先通过，这一天使它们在阶梯上的位置发生了变化。",
  "site/src/receipt.Say.replaced: {count, plural, one {Less what # unit earned} other {Less what # units earned}}": "减去原 {count, number} 台的工资",
  "site/src/receipt.Say.returned: Returned": "已退回",
  "site/src/receipt.Say.standard: Standard": "标准单价",
  "site/src/receipt.Say.step: Step {number}": "第 {number} 档",
  "site/src/receipt.Say.total: Total": "合计",
  "site/src/receipt.Say.units: {count, plural, one {# unit} other {# units}}": "{count, number} 台",
  "site/src/receipt.Say.waiting: Waiting": "待审核",
  "site/src/reset_screens.Say.back: Back": "返回",
  "site/src/reset_screens.Say.choose: Choose a password": "设置密码",
  "site/src/reset_screens.Say.email: Email": "邮箱",
  "site/src/reset_screens.Say.forgot: Forgot your password?": "忘记密码？",
  "site/src/reset_screens.Say.is_set: Your password has been set.": "密码已设置。",
  "site/src/reset_screens.Say.new_link: Get a new link": "获取新链接",
  "site/src/reset_screens.Say.password: Password": "密码",
  "site/src/reset_screens.Say.send: Send a link": "发送链接",
  "site/src/reset_screens.Say.sent: If that address has an account, a link is on its way. We send at most one every ten minutes. If your invitation has expired, ask to be invited again.": "如果该邮箱有账号，链接即将发出。每十分钟最多发送一次。如果邀请已过期，请让管理员重新邀请。",
  "site/src/reset_screens.Say.set: Set password": "保存密码",
  "site/src/reset_screens.Say.sign_in: Sign in with it": "用新密码登录",
  "site/src/review_screen.Say.all_done: Nothing is waiting. New sheets appear here as they're handed in.": "没有待审核的计件单。新交的会自动显示在这里。",
  "site/src/review_screen.Say.put_right: Put it right": "去更正",
  "site/src/review_screen.Say.returned: Returned, and not yet handed in again": "已退回，尚未重新提交",
  "site/src/review_screen.Say.second_try: Returned earlier: {reason}": "曾被退回：{reason}",
  "site/src/review_screen.Say.summary: {work} {count, plural, one {is} other {are}} waiting, for {amount} in all.": "{work}待审核，共 {amount}。",
  "site/src/review_screen.Say.title: Sheets to review": "待审核的计件单",
  "site/src/review_screen.Say.you_wrote: Another supervisor has to decide on an amendment that you wrote.": "你填写的更正单须由另一位主管审核。",
  "site/src/review_screen.Say.your_own: Another supervisor has to decide on your own sheets.": "你自己的计件单须由另一位主管审核。",
  "site/src/sheet_form.Say.confirm_withdrawal: Withdraw this sheet?": "撤回这张计件单？",
  "site/src/sheet_form.Say.hand_in: Hand in": "提交",
  "site/src/sheet_form.Say.hand_in_again: Hand in again": "重新提交",
  "site/src/sheet_form.Say.handed_in: Your sheet is with the supervisor.": "计件单已交给主管。",
  "site/src/sheet_form.Say.no_counts: Enter a number to see what the day pays.": "输入台数，即可看到当天工资。",
  "site/src/sheet_form.Say.note: Note for the supervisor (optional)": "给主管的备注（选填）",
  "site/src/sheet_form.Say.pay: Pay for this day": "当天工资",
  "site/src/sheet_form.Say.question: How many did you build?": "做了多少台？",
  "site/src/sheet_form.Say.withdraw: Withdraw": "撤回",
  "site/src/sheet_form.Say.withdrawal_detail: You won't be paid for this day unless you hand it in again.": "除非重新提交，否则这一天没有工资。",
  "site/src/sheet_screen.Say.choose_day: Work date": "工作日期",
  "site/src/sheet_screen.Say.no_models: There are no models yet. Ask your supervisor to add them.": "还没有机型，请让主管添加。",
  "site/src/sheet_screen.Say.no_sheet: No sheet": "未提交",
  "site/src/sheet_screen.Say.not_amended: The amendment to {day} was returned. See why": "{day}的更正单被退回了，查看原因",
  "site/src/sheet_screen.Say.other_day: Sheet for {day}": "{day}的计件单",
  "site/src/sheet_screen.Say.put_right: Your sheet for {day} was returned. Put it right": "你{day}的计件单被退回了，去更正",
  "site/src/sheet_screen.Say.returned_by: {name} returned this sheet: {reason}": "{name}退回了这张计件单：{reason}",
  "site/src/sheet_screen.Say.today: Today's sheet": "今天的计件单",
  "site/src/sheet_screen.Say.week: The last seven days": "最近七天",
  "site/src/sheet_table.Say.amend: Open this day to amend it": "打开这一天并更正",
  "site/src/sheet_table.Say.built: Built": "产量",
  "site/src/sheet_table.Say.close: Close": "关闭",
  "site/src/sheet_table.Say.date: Work date": "工作日期",
  "site/src/sheet_table.Say.extra: Extra for learning": "学习补贴",
  "site/src/sheet_table.Say.late: Late": "补报",
  "site/src/sheet_table.Say.no_sheets: There are no sheets for this month.": "本月没有计件单。",
  "site/src/sheet_table.Say.pay: Pay": "工资",
  "site/src/sheet_table.Say.sheets: Sheets": "计件单",
  "site/src/sheet_table.Say.stage: Status": "状态",
  "site/src/sign_in.Say.email: Email": "邮箱",
  "site/src/sign_in.Say.leave: Start over": "重新开始",
  "site/src/sign_in.Say.no_account: No account yet? Ask an admin for an invitation.": "还没有账号？请让管理员邀请你。",
  "site/src/sign_in.Say.pitch: Hand in what you built each day. Your first units of a new model pay extra.": "每天提交你的产量。新机型的最初几台有额外补贴。",
  "site/src/sign_in.Say.session_ended: Your session has ended.": "登录已过期。",
  "site/src/sign_in.Say.sign_in: Sign in": "登录",
  "site/src/sign_in.Say.welcome: Welcome": "欢迎",
  "site/src/staircase.Say.between: {first, number}–{last, number}": "{first, number}–{last, number}",
  "site/src/staircase.Say.ladder: Ladder of rates": "单价阶梯",
  "site/src/staircase.Say.onward: {first, number}+": "{first, number}+",
  "site/src/waiting_days.Say.accept: Accept this day": "整天通过",
  "site/src/waiting_days.Say.accept_day: Accept this day: {day}": "整天通过：{day}",
  "site/src/worker_day_screen.Say.payslip: That month's payslip": "当月工资单",
  "text: (what you haven't saved will be lost)": "（未保存的内容会丢失）",
  "text: A change made by the previous account may or may not have been saved.": "无法确定上一个账号的修改是否已保存。",
  "text: A change wasn't kept, because its item has been closed, replaced or removed.": "相关项目已关闭、替换或删除，有一处修改未能保留。",
  "text: A ladder has from one to six learning steps.": "阶梯须有一到六个学习档。",
  "text: A password has to be 1 to 4,096 bytes.": "密码须为 1 到 4,096 字节。",
  "text: A row": "某一行",
  "text: A service that this site needs isn't available. Please try again.": "本站所需的一项服务暂不可用，请重试。",
  "text: A sheet can list each model only once.": "一张计件单上每个机型只能出现一次。",
  "text: An earlier sheet of theirs is waiting. Accept or return that one first.": "此人还有更早的计件单待审核，请先通过或退回那一张。",
  "text: Another model has that name.": "已有同名的机型。",
  "text: Another supervisor has to decide on an amendment that you wrote.": "你填写的更正单须由另一位主管审核。",
  "text: Another supervisor has to decide on your own sheets.": "你自己的计件单须由另一位主管审核。",
  "text: Cancel": "取消",
  "text: Change at least one count.": "请至少修改一个机型的台数。",
  "text: Choose one of the options.": "请选择一项。",
  "text: Close {month} first, since it pays accepted sheets.": "{month}有已通过的计件单，请先为该月结账。",
  "text: Dismiss": "关闭",
  "text: Done": "完成",
  "text: Each step has to pay less than the one before it.": "每一档的单价都必须低于前一档。",
  "text: Enter a name of up to 100 characters.": "请输入姓名，最多 100 个字。",
  "text: Enter a name of up to 60 characters.": "请输入名称，最多 60 个字。",
  "text: Enter a number of days from 2 to 730.": "请输入 2 到 730 的天数。",
  "text: Enter a plain number such as 1.5, with at most 1 decimal place.": "请输入 1.5 这样的数字，最多 1 位小数。",
  "text: Enter a plain number such as {example}, with at most {count} decimal places.": "请输入 {example} 这样的数字，最多 {count} 位小数。",
  "text: Enter a rate from 0.01 to 10,000 yuan.": "请输入 0.01 到 10,000 元的单价。",
  "text: Enter a whole number from 0 to 9,999.": "请输入 0 到 9,999 的整数。",
  "text: Enter a whole number from 1 to 9,999.": "请输入 1 到 9,999 的整数。",
  "text: Enter a whole number.": "请输入整数。",
  "text: Enter how many you built of at least one model.": "请至少填写一个机型的台数。",
  "text: Enter the year in full.": "请输入完整的年份。",
  "text: Give a reason, in up to 300 characters.": "请填写原因，最多 300 个字。",
  "text: It will keep trying.": "将继续尝试。",
  "text: Keep mine": "保留我的",
  "text: Keep the note to 300 characters.": "备注最多 300 个字。",
  "text: Notifications": "通知",
  "text: OK": "确定",
  "text: One of those models is no longer on offer.": "其中有机型已停产。",
  "text: Only a day that has been accepted can be amended.": "只有已通过的计件单才能更正。",
  "text: Part of it may have been done, so please check.": "可能已完成一部分，请检查。",
  "text: Part of this form may not have loaded. Continue anyway?": "表单可能没有加载完整。仍要继续吗？",
  "text: Please sign in.": "请登录。",
  "text: Reload": "刷新",
  "text: Sign in again first.": "请先重新登录。",
  "text: Signing out. Please keep this page open while your changes are sent.": "正在退出。修改发送完之前，请不要关闭页面。",
  "text: Some changes haven't been saved. Sign out anyway?": "有修改尚未保存。仍要退出吗？",
  "text: Some of what you typed was missed while the form was busy. Please check the form before you send it.": "表单忙碌时漏掉了部分输入，请检查后再提交。",
  "text: Someone already has that name. Add a staff number to tell them apart.": "已有同名的人员，请加上工号以便区分。",
  "text: Someone else's amendment to this day is waiting.": "这一天已有别人填写的更正单待审核。",
  "text: Something wasn't saved, because you were being signed in or out. Please try again.": "因为正在登录或退出，有内容未能保存。请重试。",
  "text: Something went wrong.": "出错了。",
  "text: Supervisors don't hand in sheets.": "主管不提交计件单。",
  "text: That account has been disabled.": "该账号已停用。",
  "text: That account needs a code to sign in, and this page can't take one.": "该账号登录需要验证码，但此页面不支持。",
  "text: That amendment has already been accepted, returned or withdrawn.": "这张更正单已经通过、退回或撤回了。",
  "text: That changed just as you pressed it, so nothing was done. Please check it and press again.": "点击时内容刚好发生了变化，操作未执行。请检查后再点一次。",
  "text: That could be two numbers. Write {whole} or {decimal}.": "这个数字有两种读法，请写成 {whole} 或 {decimal}。",
  "text: That day hasn't come yet.": "这一天还没到。",
  "text: That day is over a year ago.": "这一天已经过去一年多了。",
  "text: That didn't get through, and wasn't saved. Please try again.": "发送失败，未能保存。请重试。",
  "text: That didn't go through, because this has changed since you saw it. Please check it and try again.": "你查看之后内容已有变化，操作未执行。请检查后重试。",
  "text: That email address already has an account. If it's yours, sign in.": "该邮箱已有账号。如果是你的，请直接登录。",
  "text: That isn't a valid email address.": "邮箱地址无效。",
  "text: That isn't a valid name or email address.": "用户名或邮箱地址无效。",
  "text: That isn't your current password.": "当前密码不正确。",
  "text: That isn't your password.": "密码不正确。",
  "text: That month has already been closed.": "这个月已经结账了。",
  "text: That month hasn't ended yet.": "这个月还没结束。",
  "text: That name or email address already has an account.": "该用户名或邮箱已有账号。",
  "text: That name or email address already has an account. If it's yours, sign in.": "该用户名或邮箱已有账号。如果是你的，请直接登录。",
  "text: That password is too common.": "这个密码太常见了。",
  "text: That sheet has already been accepted.": "这张计件单已经通过了。",
  "text: That sheet has already been returned.": "这张计件单已经退回了。",
  "text: That sheet has been withdrawn.": "这张计件单已被撤回。",
  "text: That start date has already passed.": "开工日期已经过去了。",
  "text: That was saved, but the server's reply was lost. Please reload the page.": "已保存，但没有收到服务器的回复。请刷新页面。",
  "text: That was saved, but this page couldn't be brought up to date. {reason}": "已保存，但页面未能更新。{reason}",
  "text: That was saved, but this page is out of date. Please reload it.": "已保存，但页面已过期，请刷新。",
  "text: That was the same as your earlier try, so it's been saved only once.": "与之前的一次相同，因此只保存了一次。",
  "text: That wasn't saved, because the server can't be reached. Please try again.": "无法连接服务器，未能保存。请重试。",
  "text: That wasn't saved, because this has changed since you opened it. Please check it and try again.": "打开后此内容已被更改，未能保存。请检查后重试。",
  "text: The change that this page was checking on was saved after all.": "刚才确认的修改已经保存。",
  "text: The form was busy, so it didn't take what you typed: “{text}”": "表单正忙，没有收到你的输入：“{text}”",
  "text: The form was busy, so your last press didn't count.": "表单正忙，刚才的点击无效。",
  "text: The password is too long. It can be at most {count} bytes.": "密码太长，最多 {count} 字节。",
  "text: The password is too long. It can have at most {count} characters.": "密码太长，最多 {count} 个字符。",
  "text: The password is too short. It needs at least {count} characters.": "密码太短，至少需要 {count} 个字符。",
  "text: The server can't be reached. Please try again.": "无法连接服务器，请重试。",
  "text: The server didn't answer. Please try again.": "服务器没有响应，请重试。",
  "text: The server isn't answering, so your change may not have been saved. This page will keep checking.": "服务器没有响应，你的修改可能没有保存。页面会继续确认。",
  "text: The server refused that.": "服务器拒绝了此操作。",
  "text: The server refused to sign you out, so you may still be signed in.": "服务器拒绝了退出请求，你可能仍处于登录状态。",
  "text: There have been too many attempts. Try again later.": "尝试次数过多，请稍后再试。",
  "text: There have been too many tries. Please wait a while, and try again.": "尝试次数过多，请稍后再试。",
  "text: There's no such model.": "没有这个机型。",
  "text: There's no such person.": "没有这个人。",
  "text: There's nothing at this address.": "此页面不存在。",
  "text: These were put in another order while you were editing.": "你编辑期间，这些内容的顺序已被更改。",
  "text: This browser is too old for this page, so parts of it may not work.": "浏览器版本过旧，部分功能可能无法使用。",
  "text: This changed to “{text}” while you were editing.": "你编辑期间，此内容已改为“{text}”。",
  "text: This changed while you were editing.": "你编辑期间，此内容已被更改。",
  "text: This form hasn't finished loading. Please try again.": "表单还没加载完，请重试。",
  "text: This is required.": "此项必填。",
  "text: This isn't valid.": "内容无效。",
  "text: This link has been used or has expired.": "此链接已使用或已过期。",
  "text: This may or may not have been saved. Please check.": "无法确定是否已保存，请检查。",
  "text: This page changed as it loaded, so nothing was done. Please try again.": "页面在加载时发生了变化，操作未执行。请重试。",
  "text: This page changed before you could answer “{text}”": "你还没回答“{text}”，页面就已改变",
  "text: This page couldn't be brought up to date. It will keep trying.": "页面未能更新，将继续尝试。",
  "text: This page did not load fully.": "页面没有加载完整。",
  "text: This page has changed, and your text may not have been saved. You had typed: “{text}”": "页面已改变，你的文字可能没有保存。你输入的是：“{text}”",
  "text: This page is out of date. Please reload it.": "页面已过期，请刷新。",
  "text: This sheet has been accepted, so it can't be changed.": "这张计件单已通过，不能更改。",
  "text: This site can't send email yet.": "本站还不能发送邮件。",
  "text: This site has no room to save that. Please try again later.": "本站存储空间不足，请稍后再试。",
  "text: Those details don't match an account.": "邮箱或密码不正确。",
  "text: Use theirs": "采用对方的",
  "text: Waiting for the server. Please keep this page open.": "正在等待服务器，请不要关闭页面。",
  "text: What you had typed here has been put back.": "已恢复你之前输入的内容。",
  "text: You aren't allowed to do that.": "你没有权限这样做。",
  "text: You can only see your own ladders and earnings.": "你只能查看自己的阶梯和收入。",
  "text: You don't have enough storage left for that.": "你的存储空间不足。",
  "text: You sign in with your organization's account, so you can't add another way to sign in.": "你使用单位账号登录，不能添加其他登录方式。",
  "text: You're signed in now. Please try again.": "你已登录，请重试。",
  "text: You're signed out on this device. Waiting for the server.": "已在此设备上退出，正在等待服务器。",
  "text: Your earlier try may have been saved, so this one wasn't sent. Please check, and try again if you still need to.": "之前的一次可能已保存，所以这次没有发送。请检查，如有需要再重试。",
  "text: Your earlier try was saved, so this one wasn't sent. Please check.": "之前的一次已保存，所以这次没有发送。请检查。",
  "text: Your last change may not have been saved before you left. Please check.": "你离开前的最后一次修改可能没有保存，请检查。",
  "text: Your last change wasn't saved before you left.": "你离开前的最后一次修改没有保存。",
  "text: {reason} An earlier try may have been saved, so please check.": "{reason}之前的一次可能已保存，请检查。",
  "text: {row} changed while you were editing, and you've removed it.": "你删除了{row}，但它在你编辑期间已被更改。",
  "text: {row} was removed while you were editing, and you've changed it.": "你修改了{row}，但它在你编辑期间已被删除。"
}
